// Tests of a sampler's plan alone: which setups it tries, and what goes on each of its rows.
import ./world_helpers { by_hand, stripe_row, traced }

test "a sampler of threadings tries hers, if she drew it, and then the seven drafts on her shafts" {
  all_drafts = Draft.all.map(draft => Setup { threading: draft.threading(6), limit: 3 })
  expect Variable.threadings.setups(all_drafts[2]) == all_drafts

  hers = Setup { threading: by_hand().on_shafts(6), limit: 3 }
  expect Variable.threadings.setups(hers) == [hers] + all_drafts
}

test "each number of shafts starts from her threading, and not from the sample before" {
  drawn = Variable.shafts.setups(Setup { threading: by_hand(), limit: 5 })
  expect drawn.map(setup => setup.threading)
    == [by_hand().on_shafts(4), by_hand().on_shafts(6), by_hand()]

  named = Variable.shafts.setups(Setup { threading: Draft.ripple.threading(4), limit: 5 })
  expect named.map(setup => setup.threading)
    == [Draft.ripple.threading(4), Draft.ripple.threading(6), Draft.ripple.threading(8)]
}

test "a sampler of floats tries each limit from 2 to 9" {
  setups = Variable.floats.setups(Setup { threading: by_hand(), limit: 5 })
  expect setups.map(setup => Int(setup.limit)) == [2, 3, 4, 5, 6, 7, 8, 9]
}

test "a sampler has an opening, and then the tracing between margins for each sample" {
  hers = Setup { threading: by_hand(), limit: 5 }
  planned = Sampler(traced(2), :shafts, Variable.shafts.setups(hers), 100)
  var drawn = ""
  for row in planned.rows.first..planned.rows.end {
    paint = planned.paint_on(row)
    expect paint == stripe_row() or paint == bare_row
    drawn.add(if paint != bare_row { "#" } else if planned.is_hem(row) { "|" } else { "." })
  }

  expect planned.rows.first == 100 and drawn == "...|....##...|....##...|....##...|"
}
