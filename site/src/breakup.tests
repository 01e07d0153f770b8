fn pieces_of(drop: Drop, seed: u32 = 1) -> List<Drop> {
  var falling: List<Drop> = [drop], dice = Dice(seed)
  shatter_strained(edit falling, edit dice)
  falling
}

test "a drop holds together at the limit, and breaks just past it" {
  expect pieces_of(Drop { volume: 8000, speed_y: 16_000 }).size == 1
  expect pieces_of(Drop { volume: 8000, speed_y: 16_001 }).size == 20
  expect pieces_of(Drop { volume: 8000, speed_x: -9600, speed_y: 12_801 }).size == 20
}

test "neither size nor speed alone breaks a drop" {
  expect pieces_of(Drop { volume: drops.max_volume, speed_y: 5000 }).size == 1
  expect pieces_of(Drop { volume: 7, speed_x: 40_000, speed_y: 40_000 }).size == 1
}

test "fragments start where the drop was, and add up to it" (drop: Drop, seed: u32) {
  pieces = pieces_of(drop, seed)
  expect pieces.all(piece => piece.x == drop.x and piece.y == drop.y)
  expect pieces.sum(piece => piece.volume) == drop.volume
}
