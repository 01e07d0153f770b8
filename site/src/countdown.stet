// The 30 seconds of bloom that win a challenge.
import ./drops { ticks_a_second }
import ./layouts { Layout }

const ticks_to_win = 30 * ticks_a_second

type TicksHeld = Int where 0 <= it <= ticks_to_win

// `ticks_held` is how long the wanted gardens have been in bloom on end, with this cliff.
pub type Countdown { pub readonly cliff: Layout, pub readonly ticks_held: TicksHeld = 0 }

pub fn Countdown.new(take cliff: Layout) -> Countdown { Countdown { cliff } }

pub fn Countdown.is_won(self) -> Bool { @ticks_held == ticks_to_win }

// It's none unless the countdown is running.
pub fn Countdown.seconds_left(self) -> Int? {
  if 0 < @ticks_held < ticks_to_win {
    (ticks_to_win - @ticks_held).ceil_div(ticks_a_second)
  } else {
    none
  }
}

// Call this whenever the cliff may have changed, so that a change that's put back still counts.
pub fn Countdown.watch(edit self, take cliff: Layout) {
  if cliff != @cliff { self = Countdown(cliff) }
}

// A win stands until the cliff changes, even if a garden wilts.
pub fn Countdown.tick(edit self, is_in_bloom: Bool) {
  if @is_won() { return }
  @ticks_held = if is_in_bloom { @ticks_held + 1 } else { 0 }
}
