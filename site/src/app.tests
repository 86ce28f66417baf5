import test_tabs { css, open_blank_tab, open_tab, wait }
import ./canvas_helpers { is_blue, is_brass, is_claret, is_dark, is_linen, is_red, is_wood }
import ./page_helpers { Screen, Visit, phone, quiet_page }

with test_tabs

test "paint shows on the warp, and then in the cloth with an echo on each side" {
  set_time_limit(16m)
  page = quiet_page(:running)
  page.drag(4, 48.5, 12, 48.5)
  page.look()
  expect page.count(6, 48, is_red) == 5 and page.count(6, 16, is_red) == 0

  wait(4s)
  page.look()
  expect page.count(-11.5, 48, is_red) >= 3
  expect page.count(-11.5, 16, is_linen) >= 3 and page.count(-11.5, 80, is_linen) >= 3
  expect page.count(-11.5, 38, is_blue) >= 3
}

test "the frame, the reed and the shuttle are drawn, and the shafts spell out the threading" {
  set_time_limit(16m)
  page = quiet_page(:running)
  page.look()
  expect is_wood(page.color(-40, -6.5)) and not is_wood(page.color(-40, -13))
  expect is_wood(page.color(11, -1)) and not is_wood(page.color(1, -2))
  expect is_wood(page.color(5.5, -12.5)) != is_wood(page.color(5.5, 108.5))

  // The middle thread is on the first shaft, and thread 33 is on the last.
  expect is_brass(page.color(16, 48.5)) and not is_brass(page.color(16, 32.5))
  expect is_brass(page.color(34.2, 33.5)) and not is_brass(page.color(34.2, 48.5))
}

test "at the slow tempo, the shuttle is seen in flight with its weft behind it" {
  set_time_limit(16m)
  page = quiet_page(:running)
  page.tab.click("Slow")
  wait(500ms)
  page.look()
  expect is_blue(page.color(2.8, 28)) and is_linen(page.color(5.5, 80.5))

  // A sixth of the bobbin is left, so it's too thin to fill its hollow.
  expect is_blue(page.color(5.5, 56)) and is_dark(page.color(6.7, 56))
}

test "a shaft that rises for paint is drawn longer than one that stays down" {
  set_time_limit(16m)
  page = quiet_page(:running)
  page.drag(4, 48.5, 12, 48.5)
  wait(1500ms)
  page.tab.click("Slow")
  wait(500ms)
  page.look()
  expect is_wood(page.color(16, -11.3)) and is_dark(page.color(23.8, -11.3))
}

test "each pass adds a row to the cloth, and takes its own length from the shuttle" {
  set_time_limit(16m)
  page = quiet_page(:running)
  before = page.figures()
  wait(250ms)
  after = page.figures()
  expect after[0] == before[0] + 5 and after[2] == before[2] - after[1]
  expect 485 < after[1] <= 580
}

test "the loom can be paused, and hurried" {
  set_time_limit(16m)
  page = quiet_page(:paused)
  before = page.figures()
  wait(1s)
  expect page.figures() == before

  page.tab.click("Brisk")
  wait(1s)
  expect page.figures()[0] == before[0] + 14 * 5
}

test "the controls change the paint, the weft and the threading" {
  set_time_limit(16m)
  page = quiet_page(:running)
  for control in ["Woad", "Broad brush", "Claret", "Straight", "4 shafts"] {
    page.tab.click(control)
  }

  page.tab.type("Longest float", "3")
  wait(2s)
  page.drag(60, 30.5, 70, 30.5)
  page.look()
  expect page.count(64, 32, is_blue) == 5

  // So tight a limit makes a twill, in which the weft may go over two threads and under two.
  expect page.count(-4.5, 40, is_claret) >= 2 and page.count(-4.5, 40, is_blue) == 0
  expect is_brass(page.color(23.8, 3.5)) and is_linen(page.color(34.2, 3.5))
  expect page.tab.is_visible("Threading: Straight") and page.tab.is_visible("Longest float: 3")

  page.tab.click("Wash paint off")
  page.drag(55, 30.5, 75, 30.5)
  page.look()
  expect page.count(63, 32, is_linen) == 5
}

test "the bolt shows the panels so far, and a press on it goes back to look at one" {
  set_time_limit(16m)
  page = quiet_page(:running)
  page.look()

  // The first rows are bare indigo. Row 485 is between two motifs, in a claret panel.
  expect page.count(-130, 121, is_blue) == 5 and page.count(-38.7, 121, is_claret) == 5
  expect not is_blue(page.color(40, 121))

  page.drag(-125, 121, -125, 121)
  wait(2s)
  page.look()
  expect page.count(-128, 40, is_linen) == 5 and page.count(-100, 40, is_blue) >= 2

  page.tab.click("Back to the loom")
  wait(2s)
  page.look()
  expect is_brass(page.color(16, 48.5)) and not page.tab.is_visible("Back to the loom")
}

test "the wheel scrolls back along the cloth" {
  set_time_limit(16m)
  page = quiet_page(:running)
  page.tab.scroll_by(css("canvas"), 0.0, 2000.0)
  expect page.tab.texts(css(".tag")).has("2. Summer and winter, 8 shafts, floats to 7")
}

test "each panel in view has a tag, and rethreading adds one" {
  set_time_limit(16m)
  page = quiet_page(:running)
  mirror = "5. Mirror, 8 shafts, floats to 7"
  expect page.tab.texts(css(".tag")) == ["4. Rosepath, 8 shafts, floats to 7", mirror]

  for control in ["Point", "6 shafts"] { page.tab.click(control) }
  page.tab.type("Longest float", "4")
  wait(2s)
  expect page.tab.texts(css(".tag"))[1..] == [mirror, "6. Point, 6 shafts, floats to 4"]
}

test "a drag over the shafts threads them by hand, and starts one panel" {
  set_time_limit(16m)
  page = quiet_page(:running)
  page.drag(33, 40, 33, 56)
  wait(2s)
  page.look()
  expect is_brass(page.color(31.6, 48.5)) and not is_brass(page.color(16, 48.5))
  expect page.tab.texts(css(".tag")).last() == "6. By hand, 8 shafts, floats to 7"
}

test "the eyes stay on their shafts until a row is woven on the new threading" {
  set_time_limit(16m)
  page = quiet_page(:running)
  for control in ["Pause", "Straight"] { page.tab.click(control) }
  page.look()

  // Thread 33 is to move from the last shaft to the second, where it's chalked in.
  expect is_brass(page.color(34.2, 33.5)) and is_blue(page.color(18.6, 33.5))

  page.tab.click("Steady")
  wait(500ms)
  page.look()
  expect is_brass(page.color(18.6, 33.5)) and not is_brass(page.color(34.2, 33.5))
}

test "a threading that she drew outlasts a press on any number of shafts" {
  set_time_limit(16m)
  page = quiet_page(:running)
  page.drag(22, 40, 22, 56)
  for count in [8, 6, 4] {
    page.tab.click("{count} shafts")
    expect page.tab.attribute("{count} shafts", "aria-pressed") == "true"
    expect page.tab.is_visible("Threading: By hand")
  }
}

test "the apprentice doesn't replace a threading that she drew" {
  set_time_limit(16m)
  has_drawn = each(true, false)
  page = Visit(on: Screen { width: 800, height: 500 })
  if has_drawn { page.drag(22, 40, 22, 56) }
  page.tab.click("Brisk")
  wait(9s)
  expect page.tab.is_visible(if has_drawn { "Threading: By hand" } else { "Threading: Point" })
}

test "the apprentice keeps to her threading after a press on the shafts that moved no thread" {
  set_time_limit(16m)
  page = Visit(on: Screen { width: 800, height: 500 })
  page.drag(22, 105, 22, 105)
  page.tab.click("Brisk")
  wait(9s)
  expect page.tab.is_visible("Threading: Mirror")
}

test "the apprentice still rethreads after she chooses a limit, and keeps to that limit" {
  set_time_limit(16m)
  page = Visit()
  page.tab.type("Longest float", "4")
  page.tab.click("Brisk")
  wait(9s)
  expect page.tab.is_visible("Threading: Point") and page.tab.is_visible("Longest float: 4")
}

test "the apprentice changes neither the threading nor the weft once she has chosen a weft" {
  set_time_limit(16m)
  page = Visit()
  for control in ["Spruce", "Brisk"] { page.tab.click(control) }
  wait(9s)
  expect page.tab.is_visible("Threading: Mirror")
  expect page.tab.attribute("Spruce", "aria-pressed") == "true"
}

test "her brush is drawn, with a bead on each thread of its shaft, and its paint has a faint echo" {
  set_time_limit(16m)
  page = quiet_page(:running)
  page.drag(50, 48.5, 60, 48.5)
  page.point_at(80, 48.5)
  page.look()
  expect is_red(page.color(80, 16.5)) and is_linen(page.color(80, 32.5))
  expect is_red(page.color(82.4, 46.7)) and is_dark(page.color(92.4, 39.5))
  expect page.color(55, 80.5).g < page.color(55, 64.5).g - 12

  page.tab.hover("Pause")
  page.look()
  expect is_linen(page.color(80, 16.5)) and is_linen(page.color(92.4, 39.5))
}

test "the glass magnifies the cloth, explains a crossing, and travels with it" {
  set_time_limit(16m)
  page = quiet_page(:running)
  page.drag(4, 48.5, 12, 48.5)
  wait(4s)
  page.point_at(-9.5, 16.5)
  wait(750ms)
  page.look()
  expect page.caption()
    == "Thread 17 is an echo. It shares shaft 1 with thread 47, which is painted."

  // The echo is five threads wide, and looks three times that.
  expect is_brass(page.color(-13.5, -4.5)) and is_linen(page.color(-13.5, 22.9))
}

test "the sound starts off, and plays without a fault" {
  set_time_limit(16m)
  page = Visit()
  expect page.tab.attribute("Sound", "aria-pressed") == "false"
  page.tab.click("Sound")
  wait(2s)
  expect page.tab.attribute("Sound", "aria-pressed") == "true"
  expect page.tab.browser_messages().is_empty()
}

test "the help explains the loom, and the keys that it lists work" {
  set_time_limit(16m)
  page = quiet_page(:running)
  page.tab.click("How it works")
  expect page.tab.is_visible("Why a picture becomes a pattern")
    and page.tab.is_visible("Next threading")
  expect page.tab.has_text(css(".help"), "Press Trace, and drag along the cloth")
  expect page.tab.has_text(css(".help"), "Undo takes back your latest stroke or rinse")
  page.tab.click("Back to weaving")

  for key in ["t", "c", "p", "b"] { page.tab.press(key) }
  for control in ["Rosepath", "Marigold", "Pause"] {
    expect page.tab.attribute(control, "aria-pressed") == "true"
  }

  expect page.tab.is_visible("Back to the loom")
  page.tab.press("l")
  expect not page.tab.is_visible("Back to the loom")
}

test "the first screen has the apprentice's cloth, his latest motif and his brush" {
  set_time_limit(16m)
  page = Visit()
  page.look()
  expect page.count(-109.5, 36, is_blue) >= 2 and page.count(-109.5, 60, is_linen) >= 2
  expect is_blue(page.color(41, 48.5)) and is_dark(page.color(101, 39.5))
}

test "on a phone the loom stands upright, and a second finger doesn't smear the paint" {
  set_time_limit(16m)
  page = Visit(on: phone)
  page.tab.click("Pause")
  page.tab.click("Rinse the whole warp")
  (canvas, first, second) = (css("canvas"), page.pixel(60, 20.5), page.pixel(60, 70.5))
  expect first.1 == second.1 and first.1 < page.pixel(0, 20.5).1

  page.tab.finger_down(canvas, first.0, first.1)
  page.tab.finger_down(canvas, second.0, second.1, finger: 2)
  page.tab.finger_move(canvas, second.0 + 20, second.1, finger: 2)
  page.tab.finger_up(finger: 2)
  page.tab.finger_up()
  page.look()
  expect is_red(page.color(60, 20.5)) and not is_red(page.color(60, 36.5))
  expect not page.tab.overflows_horizontally(css("html"))
}

test "the cloth outlasts the loss of the GPU" {
  set_time_limit(16m)
  page = quiet_page(:running)
  page.drag(4, 48.5, 12, 48.5)
  wait(4s)
  page.tab.click("Pause")
  page.tab.lose_gpu(missing_for: 1s)
  wait(5s)
  page.look()
  expect page.count(-9.5, 48, is_red) >= 3 and is_blue(page.color(-130, 121))
}

test "the browser asks before a reload loses her paint or her threading, but not before then" {
  set_time_limit(16m)
  (x, has_made_something) = each((60, true), (25, true), (-60, false))
  page = Visit()
  page.drag(F32(x), 40, F32(x), 56)
  page.tab.reload()
  expect page.tab.browser_messages().has("Leave site?") == has_made_something
}

test "the loom starts paused for someone who wants less motion" {
  set_time_limit(16m)
  tab = open_blank_tab()
  tab.set_reduced_motion(true)
  tab.visit("/")
  expect tab.attribute("Pause", "aria-pressed") == "true"
}

test "a browser with no GPU is told so" {
  set_time_limit(16m)
  tab = open_tab("/")
  wait(1s)
  expect tab.is_visible("This loom needs a browser with WebGPU.")
}

test "coming back from a look along the cloth keeps the rows that were woven meanwhile" {
  set_time_limit(16m)
  page = Visit()
  expect page.figures()[0] == 3295
  page.tab.press_in(css("canvas"), "b")
  wait(10s)
  expect page.figures() == [3495, 538, 49_766]

  page.tab.click("Back to the loom")
  wait(250ms)
  expect page.figures() == [3500, 532, 49_234]
}

test "the apprentice's button has his name on it, and fits beside the figures on a phone too" {
  set_time_limit(16m)
  (width, height) = each((1100, 740), (360, 740))
  tab = Visit(on: Screen { width, height }).tab
  expect tab.texts(css(".heading button")).has("Apprentice")
  (button, figures) = (tab.bounding_box("Apprentice"), tab.bounding_box(css(".figures")))
  expect button.x >= figures.x + figures.width
  expect not tab.overflows_horizontally("Apprentice")
    and not tab.overflows_horizontally(css("html"))
}
