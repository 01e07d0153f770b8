// A ledge ten meters wide, on which a liter of spray has just landed.
fn sprayed(descent: Int) -> Ledge {
  var ledge = Ledge {
    span: Span(Point { x: 0, y: 30_000 }, Point { x: 10_000, y: 30_000 + descent }),
  }

  for x in 0..10_000 { ledge.gather(x, 100) }
  ledge
}

fn poured_from(take ledge: Ledge) -> List<Drop> {
  var falling = List<Drop>(), dice = Dice(1)
  for _ in 0..300 {
    ledge.run()
    for side in Side.all { ledge.drip(side, edit falling, edit dice) }
  }

  falling
}

fn deciliters(falling: [Drop]) -> Int { (falling.sum(drop => drop.volume) + 50_000) / 100_000 }

test "spray leaves the low end as large, slow drops" {
  falling = poured_from(sprayed(2000))
  expect deciliters(falling) == 10
  expect falling.all(drop => 10_000 < drop.x < 10_500 and 32_000 <= drop.y < 32_100)
  expect falling.all(drop => drop.volume >= 3000 and drop.speed_y < 3000)
}

test "a ledge that's nearly level shares its water by its tilt" {
  (descent, left, right) = each((0, 5, 5), (400, 3, 7), (-600, 8, 2), (-1000, 10, 0))
  falling = poured_from(sprayed(descent))
  expect deciliters(falling.filter(drop => drop.x < 0)) == left
  expect deciliters(falling.filter(drop => drop.x > 10_000)) == right
}

test "a wet ledge dampens the air along it" {
  var ledge = sprayed(0), air = Air()
  ledge.dry(edit air)
  expect air.cells.sum() == 120
  expect air.cells[cell_at(5000, 30_000)] > 0
}

// A cell is saturated by 39,000 microliters. Only those in the ledge's own row are dampened.
fn lost_in_a_tick(vapor: Size, damp_until: Int) -> Int {
  var ledge = sprayed(0), air = Air()
  for x in 0..damp_until by 2000 { air.dampen(cell_at(x, 30_000), vapor) }
  ledge.dry(edit air)
  1_000_000 - ledge.leftward.sum() - ledge.rightward.sum()
}

test "damp air slows a ledge's drying, and saturated air stops it" {
  (vapor, lost) = each((0, 120), (19_500, 48), (39_000, 0))
  expect lost_in_a_tick(vapor, 10_000) == lost
}

test "each part of a ledge dries by the damp where it is" {
  // Five of its twelve parts are in the first four meters.
  expect lost_in_a_tick(39_000, 4000) == 70
}
