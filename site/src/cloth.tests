import ./drafts { Draft }

fn straight_cloth(limit: FloatLimit) -> Cloth {
  Cloth(Setup { threading: Draft.straight.threading(8), limit })
}

fn allows(cloth: Cloth, bits: u8) -> Bool {
  cloth.allows(cloth.setup().threading.shed(Lift { bits }))
}

fn weave(edit cloth: Cloth, bits: u8) {
  if not allows(cloth, bits) { panic("that lift isn't sound") }
  cloth.add_row(Lift { bits }, bare_row, :indigo)
}

test "a weft float may reach the limit and no further, on either face" {
  cloth = straight_cloth(3)
  expect allows(cloth, 0b0001_0001) and allows(cloth, 0b1110_1110)
  expect not allows(cloth, 0b0010_0001) and not allows(cloth, 0b1101_1110)
}

test "a warp float may reach the limit and no further, on either face" {
  var cloth = straight_cloth(3)
  for _ in 0..3 { weave(edit cloth, 0b0101_0101) }
  expect allows(cloth, 0b1010_1010)
  expect not allows(cloth, 0b1010_1011) and not allows(cloth, 0b1010_1000)
}

test "a warp float is counted across the seam between two panels" {
  var cloth = straight_cloth(5)
  for _ in 0..2 { weave(edit cloth, 0b0101_0101) }
  cloth.start_panel(Setup { threading: Draft.mirror.threading(8), limit: 2 })
  expect allows(cloth, 0b1010_1010) and not allows(cloth, 0b0101_0101)
}
