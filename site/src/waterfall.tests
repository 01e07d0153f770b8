fn run_for(edit waterfall: Waterfall, seconds: Int) {
  for _ in 0..seconds * 60 { waterfall.step(0) }
}

// The share of the river that reaches the gardens, once the fall has settled.
fn percent_delivered(take waterfall: Waterfall) -> Int {
  run_for(edit waterfall, 25)
  before = waterfall.deliveries.to_gardens.sum()
  run_for(edit waterfall, 5)
  (waterfall.deliveries.to_gardens.sum() - before) * 100 / (300 * river_flow)
}

fn notched() -> Waterfall {
  var waterfall = Waterfall(1)
  for _ in 0..12 { waterfall.chip_lip(14) }
  waterfall
}

// Ledges that pass the stream to and fro, so that it never falls far.
fn terraced() -> Waterfall {
  var waterfall = notched()
  for (from, to, y) in [(-3, 2, 31), (6, 0, 44), (-4, 1, 57), (5, 0, 70)] {
    _ = waterfall.add_ledge(
      Span(Point { x: from * 1000, y: y * 1000 }, Point { x: to * 1000, y: y * 1000 + 1000 })
    )
  }

  waterfall
}

// Follows one small drop from halfway down the cliff.
fn does_droplet_arrive(take air: Air) -> Bool {
  var drop = Drop { y: 45_000, speed_y: 10_000, volume: 1200 }, dice = Dice(1)
  while drop.y < ground.level_at(drop.x) {
    drop.fall(0, edit dice)
    drop = dried(drop, edit air, edit dice) else return false
  }

  true
}

test "left alone, the river vanishes on its way down" {
  var waterfall = Waterfall(1)
  run_for(edit waterfall, 20)
  expect waterfall.deliveries == Deliveries()
  expect waterfall.drops.any(drop => drop.y > 45_000)
}

test "a notch gets some of the river down, and ledges get most of it" {
  expect 10 < percent_delivered(notched()) < 40
  expect percent_delivered(terraced()) > 60
}

test "the first drops make a damp corridor that protects those that follow" {
  var waterfall = notched()
  expect not does_droplet_arrive(waterfall.air)
  run_for(edit waterfall, 20)
  expect does_droplet_arrive(waterfall.air)
  expect waterfall.air.humidity(cell_at(0, 60_000)) > 60
  expect waterfall.air.humidity(cell_at(15_000, 60_000)) == 0
}

test "a ledge that's taken away spills its water" {
  var waterfall = terraced()
  run_for(edit waterfall, 3)
  count = waterfall.drops.size
  waterfall.remove_ledge(0)
  expect waterfall.drops.size > count + 20
  expect waterfall.drops[count..].all(drop => 31_000 <= drop.y <= 32_000)
}

test "no drop slips through a ledge, however it's tilted" {
  var waterfall = Waterfall(1)
  rise = each(-8000, 0, 8000)
  span = Span(Point { x: -8000, y: 32_000 + rise }, Point { x: 8000, y: 32_000 - rise })
  _ = waterfall.add_ledge(span)
  run_for(edit waterfall, 3)
  expect not waterfall.drops.any(drop => drop.x.abs() < 6000 and drop.y > span.y_at(drop.x))
}

test "a stream throws up fine droplets where it strikes a ledge" {
  var waterfall = terraced()
  run_for(edit waterfall, 2)
  rising = waterfall.drops.filter(drop => drop.speed_y < 0)
  expect rising.size > 10
  expect rising.all(drop => drop.volume < 600 and 28_000 < drop.y < 32_000)
}
