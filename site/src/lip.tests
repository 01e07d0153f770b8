fn notched(slots: [SlotIndex], chips: Int) -> Lip {
  var lip = Lip()
  for slot in slots {
    for _ in 0..chips { lip.chip(slot) }
  }

  lip
}

fn ten_seconds_of(take lip: Lip) -> List<Drop> {
  var falling = List<Drop>(), dice = Dice(1)
  for _ in 0..600 { lip.pour(river_flow, edit falling, edit dice) }
  falling
}

// This rounds to the nearest, since the last few drops are still hanging at the lip.
fn percent_near(falling: [Drop], x: Int) -> Int {
  near = falling.filter(drop => (drop.x - x).abs() <= 2250)
  (near.sum(drop => drop.volume) * 100 + 300 * river_flow) / (600 * river_flow)
}

test "a smooth lip sheds small drops along its whole width" {
  falling = ten_seconds_of(Lip())
  expect falling.all(drop => drop.volume <= 2400 and drop.x.abs() <= half_width)
  expect percent_near(falling, each(-19_500, 0, 19_500)) == 10
}

test "a deep notch takes most of the river, in large drops" {
  falling = ten_seconds_of(notched([20], 12))
  expect percent_near(falling, 9000) >= 95
  expect falling.filter(drop => (drop.x - 9000).abs() < 700).all(drop => drop.volume > 3500)
}

test "two notches that are alike share the river evenly" {
  falling = ten_seconds_of(notched([4, 20], 12))
  expect percent_near(falling, each(-15_000, 9000)) == 49
}

test "a notch is a V that can only go so deep, even at the end of the lip" {
  expect notched([2], 99).depths[..5] == [0, 6, 12, 6, 0]
  expect notched([0], 4).depths[..3] == [4, 2, 0]
  expect notched([28], 4).depths[26..] == [0, 2, 4]
}

test "mending makes the lip smooth again" (slot: SlotIndex) {
  var lip = notched([slot], 12)
  for _ in 0..12 { lip.mend(slot) }
  expect lip == Lip()
}

test "each slot is found at its own middle, and none is found past the ends" (slot: SlotIndex) {
  expect slot_at(middle_of(slot)) == slot
  expect slot_at(-half_width - 1) is none and slot_at(half_width) is none
}
