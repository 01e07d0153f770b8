import ./hand { Tool }
import ./helpers/places { Place, Stroke, at_meters }
import ./helpers/random_play { Gesture, Play, perform }
import ./helpers/worlds { drag, in_bloom, run_for }
import ./lip
import ./span { Point, Span }

// The page's seed is 1, but what the player does changes the luck from there on.
const seeds: List<u32> = [1, 2, 0xdead_beef]

test "no breeze brings the bare river to the ground" {
  set_time_limit(1m)
  var world = World(each(seeds))
  run_for(edit world, 60)
  expect world.waterfall.deliveries == ground.Deliveries()
}

test "one deep notch brings the garden below it into bloom" {
  set_time_limit(1m)
  var world = World(each(seeds))
  world.apply(:press(Point { x: -15_000, y: 17_000 }, :shape))
  run_for(edit world, 30)
  expect in_bloom(world) == [:oranges]
}

test "holding Shape on the lip digs a full notch in a second, and holding Mend fills it" {
  var world = World(1)
  for (tool, middle) in [(Tool.shape, [6, 12, 6]), (Tool.mend, [0, 0, 0])] {
    world.apply(:press(Point { x: 0, y: 17_000 }, tool))
    run_for(edit world, 1)
    world.apply(:release)
    depths = world.waterfall.lip.depths
    expect depths[13..16] == middle and depths.sum() == middle.sum()
  }
}

test "the example keeps every garden in bloom, until the cliff is cleared" {
  set_time_limit(4m)
  var world = World(each(seeds))
  world.apply(:build(:example))
  run_for(edit world, 40)
  for _ in 0..60 {
    expect in_bloom(world).size == 7
    run_for(edit world, 1)
  }

  world.apply(:build(:bare))
  run_for(edit world, 25)
  expect in_bloom(world).is_empty()
  expect world.waterfall.ledges.is_empty() and world.waterfall.lip.depths.all(depth => depth == 0)
}

test "no play can stop the world" (gestures: List<Gesture>) {
  set_time_limit(2m)
  var world = World(1)
  for gesture in gestures {
    perform(edit world, gesture)
    world.step()
  }

  expect world.waterfall.supplied == gestures.size * 20_000
}

test "nor can play on wet ledges, with any pause between gestures" (seed: u32, play: Play) {
  set_time_limit(2m)
  var world = World(seed)
  world.apply(:build(:example))
  run_for(edit world, 2)
  for (gesture, pause) in play {
    perform(edit world, gesture)
    for _ in 0..pause.ticks { world.step() }
  }

  expect world.waterfall.supplied == (120 + play.sum(((_, pause)) => pause.ticks)) * 20_000
}

test "a world that's opened on another's layout has the same joints, and no water" (play: Play) {
  set_time_limit(2m)
  var world = World(1)
  world.apply(:build(:example))
  for (gesture, _) in play { perform(edit world, gesture) }
  expect World(1, layout: Layout(world.waterfall)).waterfall == world.waterfall

  run_for(edit world, 1)
  opened = World(1, layout: Layout(world.waterfall))
  expect opened.waterfall.drops == [] and opened.gardens == Gardens()
  expect opened.waterfall.ledges.all(ledge => ledge.leftward.sum() + ledge.rightward.sum() == 0)
}

test "after any play, a cliff is rebuilt exactly, even with a lip that no chipping could make" (
  play: Play,
) {
  set_time_limit(2m)
  depths: lip.Depths = [
    12, 0, 12, 0, 1, 2, 3, 4, 5, 6, 7, 8, 9, 0, 0, 0, 0, 0, 0, 0, 0, 0, 0, 0, 0, 0, 0, 0, 11,
  ]
  var world = World(1)
  world.apply(:build(:example))
  cliff = Layout { ..Layout(world.waterfall), depths }
  for (gesture, _) in play { perform(edit world, gesture) }
  world.apply(:build(:best(cliff)))
  expect Layout(world.waterfall) == cliff
}

test "mending an earlier ledge in the middle of a drag doesn't put another in the hand" {
  var world = World(1)
  for y in [30.0, 40.0, 50.0] { drag(edit world, ((0.0, y), (10.0, y))) }
  before = waterfall.spans_of(world.waterfall.ledges)
  world.apply(:press(at_meters(5.0, 40.0), :shape))
  world.apply(:press(at_meters(5.0, 30.0), :mend))
  world.apply(:point(at_meters(20.0, 60.0)))
  expect waterfall.spans_of(world.waterfall.ledges) == before[1..]
}

test "clearing the cliff takes a wet ledge out of the hand that's dragging it" {
  var world = World(1)
  world.apply(:press(Point { x: 0, y: 25_000 }, :shape))
  run_for(edit world, 2)
  world.apply(:build(:bare))
  world.apply(:point(Point { x: 9000, y: 30_000 }))
  expect world.waterfall.ledges.is_empty()
}

// ## Ledges that meet

const first_ledge: Stroke = ((-4.0, 30.0), (8.0, 33.0))
const second_ledge: Stroke = ((22.0, 36.4), (8.0, 32.9))

// These ledges under a full notch, after that many seconds.
fn played(strokes: [Stroke], seconds: Int) -> World {
  var world = World(1)
  for stroke in strokes { drag(edit world, stroke) }
  world.apply(:press(Point { x: 0, y: 17_000 }, :shape))
  run_for(edit world, seconds)
  world
}

// In how many of the next hundred ticks a large, slow drop is setting out from this place.
fn ticks_pouring(take world: World, place: Place) -> Int {
  at = at_meters(place.0, place.1)
  var count = 0
  for _ in 0..100 {
    world.step()
    fresh = world.waterfall.drops.filter(drop => drop.volume > 5000 and drop.speed_y < 4000)
    if fresh.any(drop => (drop.x - at.x).abs() < 1000 and (drop.y - at.y).abs() < 1000) {
      count += 1
    }
  }

  count
}

test "two ledges that meet make a chute, whichever is laid first" {
  set_time_limit(2m)
  second = (second_ledge.0, each((8.0, 32.9), (8.0, 33.0), (8.3, 32.7)))
  world = played(each([first_ledge, second], [second, first_ledge]), 40)
  expect ticks_pouring(world, (8.0, 33.0)) == 0
  expect ticks_pouring(world, (22.0, 36.4)) == 100
  expect in_bloom(world).has(:roses)
}

test "a chute runs to the left too, and over a step of half a meter" {
  set_time_limit(1m)
  world = played([((4.0, 30.0), (-8.0, 33.0)), ((-22.0, 36.0), (-8.0, 32.5))], 40)
  expect ticks_pouring(world, (-8.0, 33.0)) == 0
  expect ticks_pouring(world, (-22.0, 36.0)) == 100
  expect in_bloom(world).has(:lavender)
}

test "a steep ledge pours onto the gentle one that its foot rests on" {
  set_time_limit(1m)
  world = played([((-4.0, 30.0), (6.0, 40.0)), ((18.0, 41.5), (2.0, 39.5))], 10)
  expect ticks_pouring(world, (6.0, 40.0)) == 0 and ticks_pouring(world, (2.0, 39.5)) == 0
  expect ticks_pouring(world, (18.0, 41.5)) == 100
}

test "a V pours from its point" {
  set_time_limit(1m)
  world = played([first_ledge, ((20.0, 30.0), (8.0, 33.0))], 40)
  expect ticks_pouring(world, (8.0, 33.0)) == 100
  expect in_bloom(world).has(:sunflowers)
}

test "a joint is broken or made as soon as a ledge is moved or removed" {
  set_time_limit(1m)
  var world = played([first_ledge, second_ledge], 20)
  drag(edit world, ((15.0, 34.6), (15.0, 32.6)))

  // A joined end keeps no water, and one tick may bring it less than a drop's worth.
  world.step()
  expect ticks_pouring(world, (8.0, 33.0)) == 100
  run_for(edit world, 5)
  expect world.waterfall.ledges[1].rightward.sum() < 50_000

  drag(edit world, ((15.0, 32.6), (15.0, 34.6)))
  run_for(edit world, 3)
  expect ticks_pouring(world, (8.0, 33.0)) == 0
  expect ticks_pouring(world, (22.0, 36.4)) == 100
  expect world.waterfall.ledges[1].span == Span(at_meters(22, 36.4), at_meters(8, 32.9))

  world.apply(:press(at_meters(15.0, 34.6), :mend))
  world.step()
  expect ticks_pouring(world, (8.0, 33.0)) == 100
}

test "ledges that only cross each keep their own water" {
  set_time_limit(1m)
  world = played([((-4.0, 30.0), (12.0, 38.0)), ((16.0, 30.0), (2.0, 39.0))], 10)
  expect ticks_pouring(world, (12.0, 38.0)) == 100

  // The second ledge only catches drips from the rest of the lip.
  expect ticks_pouring(world, (2.0, 39.0)) < 30
}
