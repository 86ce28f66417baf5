fn painted_count(warp: Warp) -> Int { warp.rows.sum(row => row.count(dye => dye is not none)) }

test "a quick stroke leaves no gaps" {
  var warp = Warp()
  warp.stroke(vec2(10.5, 20.5), vec2(59.5, 20.5), Brush { dye: :fern, radius: 0.6 })
  expect warp.rows[10..60].all(row => row[20] == :fern)
  expect painted_count(warp) == 50
}

test "a brush with no dye washes paint off" {
  var warp = Warp()
  at = vec2(10.5, 20.5)
  warp.stroke(at, at, Brush { dye: :woad, radius: 1.2 })
  warp.stroke(at, at, Brush { dye: none, radius: 0.5 })
  expect warp.rows[10][20] is none and painted_count(warp) == 4
}

test "a stroke that's off the warp paints nothing" {
  var warp = Warp()
  at = each(vec2(-9, 40), vec2(900, 40), vec2(20, -9), vec2(20, 105))
  warp.stroke(at, at, Brush { dye: :woad, radius: 5 })
  expect painted_count(warp) == 0
}

test "paint travels to the loom, and doesn't come round again" {
  var warp = Warp()
  warp.stroke(vec2(1.5, 7.5), vec2(1.5, 7.5), Brush { dye: :madder, radius: 0.5 })
  expect warp.advance() == bare_row
  expect warp.advance()[7] == :madder
  expect painted_count(warp) == 0
}
