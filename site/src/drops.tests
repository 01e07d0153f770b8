fn ticks_to_vanish(volume: Volume, humidity: Percent) -> Int {
  var dice = Dice(1), left: Int = volume, ticks = 0
  while left > 0 {
    left -= Drop { volume: left }.evaporation(humidity, u8(dice.below(256)))
    ticks += 1
  }

  ticks
}

fn after_two_seconds(volume: Volume, wind: Speed) -> Drop {
  var dice = Dice(1), drop = Drop { volume }
  for _ in 0..2 * ticks_a_second { drop.fall(wind, edit dice) }
  drop
}

test "mist is gone within a second, while a large drop lasts over ten" {
  expect ticks_to_vanish(64, 0) < ticks_a_second
  expect ticks_to_vanish(8000, 0) > 10 * ticks_a_second
}

test "a drop lasts about four times as long in air that's three quarters full" {
  (dry, damp) = (ticks_to_vanish(1000, 0), ticks_to_vanish(1000, 75))
  expect 38 * dry < 10 * damp < 42 * dry
}

test "a large drop plunges, and a small one goes with the wind" {
  (large, small) = (after_two_seconds(8000, 3000), after_two_seconds(27, 3000))
  expect 14_000 < large.y < 19_620
  expect 0 < small.y < large.y / 2
  expect small.x > 2 * large.x > 0
}
