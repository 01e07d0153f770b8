import ./ground { Garden }

fn run_for(edit world: World, seconds: Int) {
  for _ in 0..seconds * ticks_a_second { world.step() }
}

fn in_bloom(world: World) -> List<Garden> {
  Garden.all.filter(garden => world.gardens.bed(garden).is_in_bloom())
}

test "no breeze brings the bare river to the ground" {
  set_time_limit(1m)
  var world = World(1)
  run_for(edit world, 60)
  expect world.waterfall.deliveries == ground.Deliveries()
}

test "one deep notch brings the garden below it into bloom" {
  set_time_limit(1m)
  var world = World(1)
  world.apply(:press(Point { x: -15_000, y: 17_000 }, :shape))
  run_for(edit world, 30)
  expect in_bloom(world) == [:oranges]
}

test "the cascade keeps every garden in bloom, until the cliff is cleared" {
  set_time_limit(2m)
  var world = World(1)
  world.apply(:build_cascade)
  run_for(edit world, 40)
  for _ in 0..60 {
    expect in_bloom(world).size == 7
    run_for(edit world, 1)
  }

  world.apply(:clear)
  run_for(edit world, 25)
  expect in_bloom(world).is_empty()
  expect world.waterfall.ledges.is_empty() and world.waterfall.lip.depths.all(depth => depth == 0)
}
