import ./cloth { Setup, bare_row }
import ./drafts { Draft }
import ./loom { Loom }

test "a painted thread sounds its shaft's note once, and bare warp is quiet" {
  var weaving = Loom(Setup { threading: Draft.straight.threading(8), limit: 7 }, :indigo)
  var paint = bare_row
  paint[13] = :woad
  for row in [bare_row, paint, paint] { weaving.weave(row, :indigo) }
  expect notes_for(weaving.cloth, 1) == [440.0]
  expect notes_for(weaving.cloth, each(0, 2)).is_empty()
}
