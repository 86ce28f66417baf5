import ./cloth { Setup, bare_row }
import ./drafts { Draft }
import ./loom { Loom }

// Six rows with these threads painted, and then a hem.
fn striped(threads: [Thread]) -> Cloth {
  setup = Setup { threading: Draft.straight.threading(8), limit: 4 }
  var weaving = Loom(setup, :indigo), paint = bare_row
  for thread in threads { paint[thread] = :fern }
  for _ in 0..6 { weaving.weave(paint, :indigo) }
  weaving.rethread(Setup { ..setup, limit: 5 })
  weaving.weave(paint, :indigo)
  weaving.cloth
}

fn reason(woven: Cloth, row: Size, thread: AnyThread) -> Text {
  explain(woven, Crossing { row, thread })
}

test "each crossing of a stripe and its echoes has a reason" {
  woven = striped([10, 14])
  expect reason(woven, 0, 10) == "Thread 11 is painted, so shaft 3 rose to show it."
  expect reason(woven, 0, 22)
    == "Thread 23 is an echo. It shares shaft 7 with thread 15, which is painted."
  expect reason(woven, 0, 0) == "Thread 1 is bare, and lies hidden under the weft."
  expect reason(woven, 4, 10)
    == "Thread 11 is painted, but it had floated for 4 rows and had to be tied down."
  expect reason(woven, 4, 0) == "Thread 1 is bare, but shaft 1 rose to tie the cloth together."
  expect reason(woven, 6, 10) == "This row is a hem, which ties every thread before a new panel."
}

test "a stripe that's wider than the limit loses a thread to the weft" {
  woven = striped([0, 1, 2, 3, 4])
  threads: [Thread; 5] = [0, 1, 2, 3, 4]
  expect threads.count(thread => reason(woven, 0, thread).contains("the closest sound lift")) == 1
}

test "a selvedge thread says what it's for, even in a hem" {
  expect reason(striped([0, 95]), each(0, 1, 6), each(-1, 96))
    == "This is a floating selvedge. It's on no shaft, and catches the weft at each turn."
}
