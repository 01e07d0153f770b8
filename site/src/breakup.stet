// When a drop breaks in the air, and into what.
import ./dice { Dice }
import ./drops { Drop, Volume, limit_speed, total }

// The air tears at a drop in proportion to its width times the square of its speed, which is known
// as the Weber number. A drop 20 mm wide reaches this limit at 16 meters a second.
pub const limit = 20 * 16_000 * 16_000

const most_splinters = 19

pub fn strain(drop: Drop) -> Int {
  drop.width() * (drop.speed_x * drop.speed_x + drop.speed_y * drop.speed_y)
}

// The rule as the claims have it. It's kept apart from `strain` so that one slip can't change both.
pub spec fn is_past_limit(drop: Drop) -> Bool {
  speed_squared = drop.speed_x * drop.speed_x + drop.speed_y * drop.speed_y
  drop.width() * speed_squared > 5_120_000_000
}

// A drop that's past the limit has become two or more fragments, which are where it was and total
// its volume. Any other is as it was. `kept` is the fragment that has its place in the list.
spec fn is_shattered(drop: Drop, kept: Drop, splinters: [Drop]) -> Bool {
  opaque
  if not is_past_limit(drop) { return kept == drop and splinters.is_empty() }
  kept == Drop { ..drop, volume: kept.volume }
    and not splinters.is_empty()
    and kept.volume + total(splinters) == drop.volume
    and every splinter in splinters { splinter.x == drop.x and splinter.y == drop.y }
}

// That's so of every drop, and there are no new ones but their splinters.
pub spec fn are_shattered(before: [Drop], after: [Drop]) -> Bool {
  opaque
  before.size <= after.size and any torn: List<List<Drop>> {
    torn.size == before.size
      and after[before.size..] == torn.flat_map(pieces => pieces)
      and every i in 0..before.size { is_shattered(before[i], after[i], torn[i]) }
  }
}

// Shatters each drop that has passed the limit. One fragment takes its place in the list, and the
// others go at the end.
pub fn shatter_strained(edit falling: List<Drop>, edit dice: Dice) {
  claim are_shattered(old falling, falling)

  // That implies this, but it's opaque to the proof of the waterfall's balance.
  claim total(falling) == total(old falling)

  var splinters = List<Drop>()
  spec var torn: List<List<Drop>> = []
  for i in 0..falling.size {
    invariant torn.size == i and splinters == torn.flat_map(pieces => pieces)
    invariant every later in i..falling.size { falling[later] == (old falling)[later] }
    invariant every done in 0..i { is_shattered((old falling)[done], falling[done], torn[done]) }
    invariant total(falling) + total(splinters) == total(old falling)

    if strain(falling[i]) > limit {
      pieces = shatter(edit falling[i], edit dice)
      spec torn += [pieces]
      splinters.append(pieces)
    } else {
      spec torn += [List<Drop>()]
    }

    prove is_shattered((old falling)[i], falling[i], torn[i])
  }

  falling.append(splinters)
  proof shattered_by(old falling, falling, torn)
}

proof fn shattered_by(before: [Drop], after: [Drop], torn: [List<Drop>]) {
  require before.size <= after.size and torn.size == before.size
  require after[before.size..] == torn.flat_map(pieces => pieces)
  require every i in 0..before.size { is_shattered(before[i], after[i], torn[i]) }
  claim are_shattered(before, after)
}

// Tears splinters from a drop, and leaves it as the last fragment.
fn shatter(edit drop: Drop, edit dice: Dice) -> List<Drop> {
  proved require is_past_limit(drop)
  claim is_shattered(old drop, drop, result)

  var splinters = List<Drop>()
  while splinters.size < most_splinters and drop.volume > 1 {
    volume = 1 + dice.below(1 + (drop.volume - 2) / 7)
    splinters.push(splinter_of(drop, volume, edit dice))
    drop.volume -= volume
  }

  splinters
}

// A splinter is flung to one side, and the blow takes a third of its speed.
fn splinter_of(drop: Drop, volume: Volume, edit dice: Dice) -> Drop {
  Drop {
    ..drop,
    speed_x: limit_speed(drop.speed_x + dice.within(2600) + dice.within(2600)),
    speed_y: limit_speed(drop.speed_y * 2 / 3 + dice.within(2200)),
    volume,
    look: u8(dice.below(256)),
  }
}
