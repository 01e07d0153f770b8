// Random whole numbers that a seed repeats. The standard generator works in 64 bits, which is too
// slow in a browser to roll for every drop at every tick.

pub type Sides = Int where 1 <= it <= 1_000_000

pub type Dice { state: u32 }

pub fn Dice.new(seed: u32) -> Dice { Dice { state: seed } }

pub fn Dice.below(edit self, sides: Sides) -> Int {
  claim 0 <= result < sides

  // The low bits of this generator soon repeat, so only the high ones are used.
  @state = @state *% 1_664_525 +% 1_013_904_223
  Int(@state >> 8) * sides / 0x100_0000
}

pub type Reach = Int where 0 <= it <= 100_000

// A number from `-reach` to `reach`.
pub fn Dice.within(edit self, reach: Reach) -> Int {
  claim -reach <= result <= reach

  @below(2 * reach + 1) - reach
}

test "each side comes up about as often as the others" {
  var dice = Dice(1), counts = List.filled(6, 0)
  for _ in 0..6000 { counts[dice.below(6)] += 1 }
  expect counts.all(count => 900 < count < 1100)
}
