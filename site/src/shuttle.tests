import ./drafts { Draft }
import ./threading { Lift }

test "plain weave takes more yarn than a twill" {
  straight = Draft.straight.threading(4)
  expect pass_length(straight.shed(straight.tabby)) == 485 + 95
  expect pass_length(straight.shed(Lift { bits: 0b0011 })) == 485 + 47
}

test "a bobbin can be used to its very end" {
  var shuttle = Shuttle(:indigo)
  for _ in 0..120 { shuttle.throw(500, :indigo) }
  expect (shuttle.remaining, shuttle.bobbins) == (0, 1)

  shuttle.throw(510, :indigo)
  expect (shuttle.remaining, shuttle.bobbins, shuttle.offcuts) == (59_490, 2, 0)
}

test "a change of yarn sets the old bobbin aside" {
  var shuttle = Shuttle(:indigo)
  shuttle.throw(500, :indigo)
  shuttle.throw(520, :claret)
  expect (shuttle.remaining, shuttle.spent, shuttle.offcuts) == (59_480, 1020, 59_500)
}
