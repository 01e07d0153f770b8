import ./span { Point }

test "after a second, the river's 1.2 liters are falling or are vapor" {
  var world = World(1)
  for _ in 0..60 { world.step() }
  expect Report(world).balance == Balance { falling: 10, vapor: 2, delivered: 0, supplied: 12 }
}

test "the advice follows what the player has done" {
  var world = World(1)
  expect Report(world).is_untouched() and Report(world).advice().contains("chip a notch")
  world.apply(:press(Point { x: 0, y: 17_000 }, :shape))
  expect not Report(world).is_untouched() and Report(world).advice().contains("lay a ledge")

  for k in 0..16 {
    world.apply(:press(Point { x: k % 4 * 15_000 - 20_000, y: 30_000 + k / 4 * 9000 }, :shape))
    expect Report(world).ledges_left == max(13 - k, 0)
  }

  expect Report(world).advice().contains("last ledge")
}
