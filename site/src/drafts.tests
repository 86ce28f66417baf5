test "every draft uses just the shafts that it's given" {
  (draft, count) = (Draft.all[each(0..Draft.all.size)], each(4, 6, 8))
  shafts = draft.threading(count).shafts
  for shaft in 0..8 { expect shafts.has(shaft) == (shaft < count) }
}

test "the traditional drafts are threaded as in the books" {
  expect Draft.straight.threading(4).shafts[..6] == [0, 1, 2, 3, 0, 1]
  expect Draft.point.threading(4).shafts[48..56] == [0, 1, 2, 3, 2, 1, 0, 1]
  expect Draft.summer_winter.threading(8).shafts[48..56] == [0, 2, 1, 2, 0, 3, 1, 3]
}

test "the mirror draft repeats three times, and is mirrored about the middle" {
  shafts = Draft.mirror.threading(8).shafts
  expect shafts[..64] == shafts[32..]
  for offset in 0..48 { expect shafts[48 - offset] == shafts[48 + offset] }
}

test "a lift raises the threads of its shafts" {
  shed = Draft.straight.threading(4).shed(Lift { bits: 0b0110 })
  expect shed[..6] == [false, true, true, false, false, true]
}

test "a threading that can't weave tabby is refused" {
  expect Threading.of(4, [0; thread_count], Lift { bits: 1 }) is none
}

test "a threading that's drawn over any draft fits any number of shafts" (
  draft: Draft,
  moves: List<(Thread, Shaft)>,
) {
  var drawn = draft.threading(8)
  for (thread, shaft) in moves { drawn.move_thread(thread, F32(shaft)) }

  expect drawn.on_shafts(8) == drawn
  (on_six, on_four) = (drawn.on_shafts(6), drawn.on_shafts(4))
  for thread, shaft in drawn.shafts {
    expect on_six.shafts[thread] == [0, 1, 2, 3, 4, 5, 4, 5][shaft]
    expect on_four.shafts[thread] == [0, 1, 2, 3, 2, 3, 2, 3][shaft]
  }
}

test "each draft can be told from the others by its threading" {
  draft = Draft.all[each(0..Draft.all.size)]
  expect Draft.of(draft.threading(each(4, 6, 8))) == draft
}
