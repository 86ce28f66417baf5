import test_tabs { wait }
import ./looking { Visit, is_blue, is_linen, is_red }

with test_tabs

test "paint shows on the warp, and then in the cloth with an echo on each side" {
  set_time_limit(120s)
  page = Visit()
  page.drag(4, 48.5, 12, 48.5)
  page.look()
  expect page.count(6, 48, is_red) == 5 and page.count(6, 16, is_red) == 0

  wait(4s)
  page.look()
  expect page.count(-11.5, 48, is_red) >= 3
  expect page.count(-11.5, 16, is_linen) >= 3 and page.count(-11.5, 80, is_linen) >= 3
  expect page.count(-11.5, 38, is_blue) >= 3
}
