test "paint is woven into the row and the thread that it was put on" {
  var world = World()
  world.step(1.125)
  at = vec2(40, 20.5)
  row = world.row_at(at.x)
  world.paint(at, at, Brush { dye: :woad, radius: 0.5 })
  world.step(12.0)

  woven = world.loom.cloth.rows[row]
  expect row == 44 and woven.paint[20] == :woad and woven.shed[20]
  expect world.x_of(row) == -8.5
}

test "a limit that's chosen just as a panel starts takes over after two rows" {
  var world = World()
  world.rethread(Draft.point.threading(4))
  world.step(0.25)
  world.limit_floats(2)
  world.step(1.0)

  woven = world.loom.cloth
  expect woven.rows.map(row => row.panel) == [0, 0, 1, 1, 2, 2]
  expect woven.panels[2] == Setup { threading: Draft.point.threading(4), limit: 2 }
}
