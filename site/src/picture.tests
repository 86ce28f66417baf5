// Tests that what reaches the canvas is the cloth that was woven.
import shading { Rgb, srgb }
import test_tabs { TestColor, css, wait }
import ./apprentice { Apprentice }
import ./bolt { Bolt }
import ./canvas_helpers { hex_of, is_blue }
import ./cloth { Row }
import ./drafts { Draft }
import ./layout { Layout }
import ./page_helpers { Visit }
import ./threading { thread_count }
import ./world { World }

with test_tabs

// The page's world, woven again here. That works for as long as only the apprentice has touched it.
fn world_of(page: Visit, brisk_from: Int? = none) -> World {
  var world = World(), helper = Apprentice(seed: 1)
  rows = page.figures()[0] / 5
  while world.row_count() < rows {
    if world.row_count() == brisk_from { world.tempo = :brisk }
    world.step(0.25)
    passes = world.passes_in(0.25)
    helper.work(edit world, passes)
  }

  world
}

fn hue(color: Rgb) -> Rgb { color / (color.r + color.g + color.b) }

// Daylight and rounding move a weft's hue by about 0.02.
fn looks_like(color: TestColor, hex: u32) -> Bool {
  gap = hue(srgb(hex_of(color))) - hue(srgb(hex))
  gap.r.abs() + gap.g.abs() + gap.b.abs() < 0.05
}

test "on the canvas, each row's own weft shows at just the threads whose shafts stayed down" {
  set_time_limit(16m)
  page = Visit()
  page.look()
  world = world_of(page)
  woven = world.loom.cloth

  // These rows span two panels, and are clear of the shadows of the beam and the shuttle.
  for at in world.row_at(-130)..world.row_at(-4) {
    row = woven.rows[at]
    for thread, shaft in woven.panels[row.panel].threading.shafts {
      color = page.color(world.x_of(at) + 0.5, F32(thread) + 0.5)
      expect looks_like(color, row.yarn.hex) != row.lift.raises(shaft)
    }
  }
}

// How many crossings within `reach` of this one are part of a raised float.
fn floats_round(rows: [Row], at: Int, thread: Int, reach: Int) -> Int {
  var count = 0
  for row in at - reach..=at + reach {
    for near in thread - reach..=thread + reach {
      if rows[row].shed[near] and (rows[row - 1].shed[near] or rows[row + 1].shed[near]) {
        count += 1
      }
    }
  }

  count
}

// Compares the bolt on the canvas with the cloth, all along the part that lies flat in this view.
fn expect_bolt_to_match(page: Visit, world: World, view: Layout) {
  (rows, lying) = (world.loom.cloth.rows, Bolt(world, view))
  looked_back = Layout(F32(page.width / page.height)).left() - view.left()

  // These rows are clear of the roll and its shadow.
  first = lying.row_at(lying.left + lying.roll_radius() * 2 + 3.6).round().to_int_clamped()
  end = min(lying.row_at(view.right()).to_int_clamped(), rows.size)

  var floating = 0, plain = 0
  for at in first..end - 6 by 3 {
    is_under_bracket = [view.left(), view.right()].any(x => (at - world.row_at(x)).abs() < 4)
    if is_under_bracket or rows[at - 3].yarn != rows[at + 3].yarn { continue }
    for thread in 3..thread_count - 3 by 3 {
      // A pixel blends crossings that are up to three away, so this looks only at even patches.
      is_plain = floats_round(rows, at, thread, reach: 3) == 0
      if not is_plain and floats_round(rows, at, thread, reach: 1) < 9 { continue }
      x = lying.x_of(F32(at) + 0.5) + looked_back
      y = bolt.middle_y - bolt.half_width + (F32(thread) + 0.5) * bolt.scale
      expect looks_like(page.color(x, y), rows[at].yarn.hex) == is_plain
      if is_plain { plain += 1 } else { floating += 1 }
    }
  }

  expect floating > 200 and plain > 200
}

test "the bolt has its floats and wefts where the cloth has them, up to rows that are newly woven" {
  set_time_limit(16m)
  page = Visit()
  wait(6s)
  page.look()
  expect_bolt_to_match(page, world_of(page), Layout(F32(page.width / page.height)))
}

test "the bolt matches the cloth when it's wound onto its roll, unwound, and wound again" {
  set_time_limit(16m)
  page = Visit()
  page.tab.click("Brisk")
  wait(70s)
  page.tab.click("Pause")
  page.look()
  expect page.figures()[0] == 8195

  (world, home) = (world_of(page, brisk_from: 659), Layout(F32(page.width / page.height)))
  woven = world.loom.cloth
  framed = [woven.rows[world.row_at(home.left())], woven.rows[woven.rows.size - 1]]
  expect framed.map(row => (row.yarn, Draft.of(woven.panels[row.panel].threading)))
    == [(:indigo, some(:rosepath)), (:charcoal, some(:mirror))]

  // Two whole pieces have gone onto the roll.
  expect Bolt(world, home).first > 256
  expect_bolt_to_match(page, world, home)

  // The view stops 20 rows before the first.
  var start = copy home
  start.corner.x = world.x_of(0) - 20
  page.tab.scroll_by(css("canvas"), 0.0, 20_000.0)
  page.look()
  expect_bolt_to_match(page, world, start)

  page.tab.click("Back to the loom")
  wait(3s)
  page.look()
  expect_bolt_to_match(page, world, home)
}

// The colors of every fifth woven row in view, and of a line along the bolt.
fn woven_colors(page: Visit) -> List<TestColor> {
  var colors = List<TestColor>()
  for x in -130..-4 by 5 {
    for thread in 0..thread_count { colors.push(page.color(F32(x) + 0.5, F32(thread) + 0.5)) }
  }

  for x in -128..-4 { colors.push(page.color(F32(x), bolt.middle_y)) }
  colors
}

test "no control or stroke changes how the woven rows look, or takes yarn from the shuttle" {
  set_time_limit(16m)
  page = Visit()
  page.tab.click("Pause")
  page.look()
  (colors, figures) = (woven_colors(page), page.figures())

  for control in [
    "Rinse the whole warp",
    "Woad",
    "Broad brush",
    "Spruce",
    "Straight",
    "4 shafts",
    "Apprentice",
  ] {
    page.tab.click(control)
  }

  page.tab.type("Longest float", "2")
  page.drag(17, 10, 23, 80)
  page.drag(60, 30, -100, 60)
  page.tab.hover("Pause")
  page.look()
  expect is_blue(page.color(55, 30.5))
  expect page.figures() == figures and woven_colors(page) == colors
}
