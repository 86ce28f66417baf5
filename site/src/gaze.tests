test "she can't look past either end of the cloth" {
  var running = World(), looking = Gaze()
  running.step(100.0)
  looking.pull(running, 9000)
  expect running.row_at(looking.layout().left() + 0.5) == -20
  looking.pull(running, -9000)
  expect looking.layout() == Layout(1.6)
}

test "rows that she has gone back to stay still while the loom weaves on" {
  var running = World(), looking = Gaze()
  running.step(100.0)
  looking.pull(running, 200)
  row = running.row_at(looking.layout().left())
  running.step(5.0)
  looking.step(running, 5.0)
  expect running.row_at(looking.layout().left()) == row
}
