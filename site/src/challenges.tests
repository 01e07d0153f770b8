import ./helpers/random_play { Play, perform }
import ./helpers/worlds { drag, in_bloom, notch, run_for }
import ./report { Balance }
import ./world { World }

test "each challenge gives just the ledges that it allows" {
  for index, allowed in [14, 0, 5, 4, 6, 7, 8] {
    var world = World(1, challenge: Challenge.all[index])
    for k in 0..16 {
      drag(edit world, ((0.0, 24.0 + F64(k) * 3.0), (9.0, 24.0 + F64(k) * 3.0)))
    }

    expect world.waterfall.ledges.size == allowed
  }
}

test "only Hard Rock's lip can't be chipped" {
  challenge = each(Challenge.all)
  var world = World(1, challenge: challenge)
  notch(edit world, 0.0)
  expect world.waterfall.lip.depths.sum() == if challenge == :hard_rock { 0 } else { 24 }
}

test "the gale carries a lone notch's water from the dates to the sunflowers" {
  set_time_limit(2m)
  (challenge, garden) =
    each((Challenge.gale, Garden.sunflowers), (Challenge.free_play, Garden.dates))
  var world = World(1, challenge: challenge)
  notch(edit world, 0.0)
  run_for(edit world, 24)
  expect in_bloom(world) == [garden]
}

test "in 100 seconds the river brings 60 liters in a drought, and 120 in Free play" {
  set_time_limit(4m)
  (challenge, deciliters) = each((Challenge.drought, 600), (Challenge.free_play, 1200))
  var world = World(1, challenge: challenge)
  notch(edit world, 15.0)
  run_for(edit world, 99)
  balance = Balance(world.waterfall)
  expect balance.supplied == deciliters and balance.delivered > 0
  expect balance.falling + balance.vapor + balance.delivered == deciliters
}

test "no play takes a cliff past its challenge's limits" (challenge: Challenge, play: Play) {
  set_time_limit(2m)
  var world = World(1, challenge: challenge)
  for (gesture, _) in play {
    perform(edit world, gesture)
    world.step()
    expect challenge.allows(Layout(world.waterfall))
  }
}
