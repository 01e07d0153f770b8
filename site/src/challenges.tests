import ./report { Balance }
import ./world { Play, Stroke, World, drag, in_bloom, perform, point_of, run_for }

// Where each notch is across the lip, and the ledges in the order that they're laid. It's in
// meters.
pub data Design { notches: List<F64>, strokes: List<Stroke> }

pub const spare: Stroke = ((-4.0, 65.0), (4.0, 65.0))

// The ways to win that the ticket gives.
pub fn solution(challenge: Challenge) -> Design {
  match challenge {
    :free_play => panic("Free play can't be won")
    :first_water => Design { notches: [-15.0, 15.0, 0.0], strokes: [] }
    :far_corners => Design {
      notches: [-18.0, 18.0],
      strokes: [
        ((-29.0, 34.0), (-14.0, 32.0)), ((29.0, 34.0), (14.0, 32.0)),
        ((-41.0, 50.0), (-27.0, 48.0)), ((41.0, 50.0), (27.0, 48.0)),
      ],
    }
    :gale => Design {
      notches: [-21.0],
      strokes: [((-31.0, 40.0), (-15.0, 32.0)), ((-46.0, 52.0), (-30.0, 53.0))],
    }
    :drought => Design {
      notches: [-15.0, 15.0],
      strokes: [
        ((-20.0, 32.0), (-11.0, 31.0)), ((20.0, 32.0), (11.0, 31.0)),
        ((-28.0, 58.0), (-17.0, 58.0)), ((28.0, 58.0), (17.0, 58.0)),
      ],
    }
    :hard_rock => Design {
      notches: [],
      strokes: [
        ((-8.0, 24.0), (8.0, 26.0)), ((-23.0, 27.0), (-8.0, 24.0)), ((23.0, 27.0), (8.0, 24.0)),
        ((0.0, 48.0), (13.0, 45.0)), ((-29.0, 48.0), (-20.0, 47.0)), ((29.0, 48.0), (20.0, 47.0)),
      ],
    }
    :whole_oasis => Design {
      notches: [-19.5, 19.5],
      strokes: [
        ((-28.0, 38.0), (-15.0, 38.0)), ((28.0, 38.0), (15.0, 38.0)),
        ((-42.0, 56.0), (-28.0, 56.0)), ((42.0, 56.0), (28.0, 56.0)),
        ((-17.0, 58.0), (-5.0, 58.0)), ((4.0, 63.0), (15.0, 64.0)),
      ],
    }
  }
}

pub fn notch(edit world: World, x: F64) {
  world.apply(:press(point_of((x, 17.0)), :shape))
  run_for(edit world, 1)
  world.apply(:release)
}

pub fn solved(challenge: Challenge, seed: u32 = 1) -> World {
  var world = World(seed, challenge: challenge)
  design = solution(challenge)
  for x in design.notches { notch(edit world, x) }
  for stroke in design.strokes { drag(edit world, stroke) }
  world
}

test "each challenge gives just the ledges that it allows" {
  for index, allowed in [14, 0, 5, 4, 6, 7, 8] {
    var world = World(1, challenge: Challenge.all[index])
    for k in 0..16 {
      drag(edit world, ((0.0, 24.0 + F64(k) * 3.0), (9.0, 24.0 + F64(k) * 3.0)))
    }

    expect world.waterfall.ledges.size == allowed
  }
}

test "only Hard Rock's lip can't be chipped" {
  challenge = each(Challenge.all)
  var world = World(1, challenge: challenge)
  notch(edit world, 0.0)
  expect world.waterfall.lip.depths.sum() == if challenge == :hard_rock { 0 } else { 24 }
}

test "the gale carries a lone notch's water from the dates to the sunflowers" {
  set_time_limit(2m)
  (challenge, garden) =
    each((Challenge.gale, Garden.sunflowers), (Challenge.free_play, Garden.dates))
  var world = World(1, challenge: challenge)
  notch(edit world, 0.0)
  run_for(edit world, 24)
  expect in_bloom(world) == [garden]
}

test "in 100 seconds the river brings 60 liters in a drought, and 120 in Free play" {
  set_time_limit(4m)
  (challenge, deciliters) = each((Challenge.drought, 600), (Challenge.free_play, 1200))
  var world = World(1, challenge: challenge)
  notch(edit world, 15.0)
  run_for(edit world, 99)
  balance = Balance(world.waterfall)
  expect balance.supplied == deciliters and balance.delivered > 0
  expect balance.falling + balance.vapor + balance.delivered == deciliters
}

test "no play takes a cliff past its challenge's limits" (challenge: Challenge, play: Play) {
  set_time_limit(2m)
  var world = World(1, challenge: challenge)
  for (gesture, _) in play {
    perform(edit world, gesture)
    world.step()
    expect challenge.allows(Layout(world.waterfall))
  }
}
