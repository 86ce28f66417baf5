import test_tabs { wait }
import ./looking { Visit, is_blue, is_brass, is_linen, is_red, is_wood }

with test_tabs

test "paint shows on the warp, and then in the cloth with an echo on each side" {
  set_time_limit(120s)
  page = Visit()
  page.drag(4, 48.5, 12, 48.5)
  page.look()
  expect page.count(6, 48, is_red) == 5 and page.count(6, 16, is_red) == 0

  wait(4s)
  page.look()
  expect page.count(-11.5, 48, is_red) >= 3
  expect page.count(-11.5, 16, is_linen) >= 3 and page.count(-11.5, 80, is_linen) >= 3
  expect page.count(-11.5, 38, is_blue) >= 3
}

test "the frame, the reed and the shuttle are drawn, and the shafts spell out the threading" {
  set_time_limit(120s)
  page = Visit()
  page.look()
  expect is_wood(page.color(-40, -6.5)) and not is_wood(page.color(-40, -13))
  expect is_wood(page.color(11, -1)) and not is_wood(page.color(1, -2))
  expect is_wood(page.color(5.5, -12.5)) != is_wood(page.color(5.5, 108.5))

  // The middle thread is on the first shaft, and thread 33 is on the last.
  expect is_brass(page.color(16, 48.5)) and not is_brass(page.color(16, 32.5))
  expect is_brass(page.color(34.2, 33.5)) and not is_brass(page.color(34.2, 48.5))
}
