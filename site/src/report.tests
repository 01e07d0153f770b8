import ./helpers/worlds { drag, notch, run_for, solved }
import ./span { Point }

test "after a second, the river's 1.2 liters are falling or are vapor" {
  var world = World(1)
  for _ in 0..60 { world.step() }
  expect Report(world).balance == Balance { falling: 10, vapor: 2, delivered: 0, supplied: 12 }
}

test "the advice follows what the player has done" {
  var world = World(1)
  expect Report(world).is_untouched() and Report(world).advice().contains("chip a notch")
  world.apply(:press(Point { x: 0, y: 17_000 }, :shape))
  expect not Report(world).is_untouched() and Report(world).advice().contains("lay a ledge")

  for k in 0..16 {
    world.apply(:press(Point { x: k % 4 * 15_000 - 20_000, y: 30_000 + k / 4 * 9000 }, :shape))
    expect Report(world).ledges_left == max(13 - k, 0)
  }

  expect Report(world).advice().contains("last ledge")
}

test "Free play's advice moves on at the third, the sixth and the last ledge" {
  var world = World(1)
  for count in 1..=14 {
    y = F64(21 + count * 3)
    drag(edit world, ((30, y), (40, y)))
    opening = match count {
      1..=2 => "A ledge pours from its low end"
      3..=5 => "A level ledge pours from both ends"
      6..=13 => "Thin streams dry fastest"
      else => "That's the last ledge"
    }

    expect Report(world).advice().starts_with(opening)
  }
}

test "a challenge never advises what it doesn't allow" {
  challenge = each(Challenge.all[1..])
  var world = World(1, challenge: challenge)
  var advice: List<Text> = [Report(world).advice()]
  expect Report(world).is_untouched()
  notch(edit world, 0.0)
  for k in 0..8 {
    advice.push(Report(world).advice())
    drag(edit world, ((0.0, 30.0 + F64(k) * 5.0), (9.0, 30.0 + F64(k) * 5.0)))
  }

  expect Report(world).advice().contains("last ledge") == (challenge != :first_water)
  if challenge == :hard_rock {
    expect not advice.any(it => it.lower_ascii().contains("chip"))
  }

  if challenge == :first_water { expect not advice.any(it => it.contains("a ledge")) }
}

test "a garden that isn't wanted isn't counted, though its signpost shows its bloom" {
  set_time_limit(2m)
  var world = World(1, challenge: :gale)
  notch(edit world, 0.0)
  run_for(edit world, 24)
  report = Report(world)
  expect report.blooming() == 0 and report.plots.count(plot => plot.is_in_bloom) == 1
}

test "the advice follows the countdown, and asks for fewer ledges only if there can be" {
  set_time_limit(4m)
  (challenge, once_won) =
    each((Challenge.first_water, "can't be beaten"), (Challenge.gale, "fewer"))
  var world = solved(challenge)
  run_for(edit world, 30)
  expect Report(world).advice().contains("Leave the cliff as it is")
  run_for(edit world, 30)
  expect Report(world).advice().contains(once_won)
}
