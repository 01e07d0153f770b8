import ./ground { Garden }

fn run_for(edit world: World, seconds: Int) {
  for _ in 0..seconds * ticks_a_second { world.step() }
}

fn in_bloom(world: World) -> List<Garden> {
  Garden.all.filter(garden => world.gardens.bed(garden).is_in_bloom())
}

test "no breeze brings the bare river to the ground" {
  set_time_limit(1m)
  var world = World(1)
  run_for(edit world, 60)
  expect world.waterfall.deliveries == ground.Deliveries()
}

test "one deep notch brings the garden below it into bloom" {
  set_time_limit(1m)
  var world = World(1)
  world.apply(:press(Point { x: -15_000, y: 17_000 }, :shape))
  run_for(edit world, 30)
  expect in_bloom(world) == [:oranges]
}

test "the cascade keeps every garden in bloom, until the cliff is cleared" {
  set_time_limit(2m)
  var world = World(1)
  world.apply(:build_cascade)
  run_for(edit world, 40)
  for _ in 0..60 {
    expect in_bloom(world).size == 7
    run_for(edit world, 1)
  }

  world.apply(:clear)
  run_for(edit world, 25)
  expect in_bloom(world).is_empty()
  expect world.waterfall.ledges.is_empty() and world.waterfall.lip.depths.all(depth => depth == 0)
}

// Few places, three meters apart, so that a press often finds a ledge that an earlier one laid.
type Column = Int where -18 <= it <= 18
type Row = Int where -10 <= it <= 14
type Gesture = drag(Column, Row, Column, Row, Tool) | other(Move)

fn point_at(column: Column, row: Row) -> Point {
  Point { x: column * 3000, y: 35_000 + row * 3000 }
}

test "no play can stop the world" (gestures: List<Gesture>) {
  set_time_limit(2m)
  var world = World(1)
  for gesture in gestures {
    match gesture {
      :drag(column, row, to_column, to_row, tool) => {
        world.apply(:press(point_at(column, row), tool))
        world.apply(:point(point_at(to_column, to_row)))
      }
      :other(move) => world.apply(move)
    }

    world.step()
  }

  expect world.waterfall.supplied == gestures.size * 20_000
}

test "clearing the cliff takes a wet ledge out of the hand that's dragging it" {
  var world = World(1)
  world.apply(:press(Point { x: 0, y: 25_000 }, :shape))
  run_for(edit world, 2)
  world.apply(:clear)
  world.apply(:point(Point { x: 9000, y: 30_000 }))
  expect world.waterfall.ledges.is_empty()
}
