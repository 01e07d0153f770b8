fn puff_after(steps: Int, wind: Wind) -> Air {
  var air = Air()
  air.dampen(cell_at(1000, 41_000), 100_000)
  for _ in 0..steps { air.drift(wind) }
  air
}

fn humidity_at(air: Air, x: Coordinate, y: Coordinate) -> Int { air.humidity(cell_at(x, y)) }

test "in still air, vapor spreads evenly to both sides and sinks" {
  air = puff_after(15, 0)
  expect humidity_at(air, -1000, 41_000) == humidity_at(air, 3000, 41_000) > 0
  expect humidity_at(air, 1000, 43_000) > humidity_at(air, 3000, 41_000)
  expect humidity_at(air, 1000, 39_000) == 0
}

test "vapor leans with the wind" {
  (rightward, leftward) = (puff_after(15, 2000), puff_after(15, -2000))
  expect humidity_at(rightward, 3000, 41_000) > 2 * humidity_at(rightward, -1000, 41_000)
  expect humidity_at(leftward, -1000, 41_000) > 2 * humidity_at(leftward, 3000, 41_000)
}

test "in the end it all blows away" { expect puff_after(600, 1000).blown_away == 100_000 }

test "vapor doesn't wrap around from one edge to the other" {
  var air = Air()
  air.dampen(cell_at(200_000, 41_000), 100_000)
  air.drift(4000)
  expect humidity_at(air, -63_000, 43_000) == 0
}
