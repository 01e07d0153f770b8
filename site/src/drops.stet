// A drop of water, and how it falls and dries. Everything here is a whole number, so no water is
// lost to rounding. Volumes are in microliters, places in millimeters with y running down, and
// speeds in millimeters a second.
import ./dice { Dice }

pub const ticks_a_second = 60
pub const max_width = 32
pub const max_volume = max_width * max_width * max_width
const max_speed = 40_000
const farthest = 200_000

// The river takes over a century to bring this many microliters. Every count of water is less, and
// so none overflows.
pub const most_water = 4_000_000_000_000_000

// The speed that gravity adds in one tick.
const gravity = 9810 / ticks_a_second

pub type Volume = Int where 1 <= it <= max_volume
pub type Width = Int where 1 <= it <= max_width
pub type Speed = Int where -max_speed <= it <= max_speed
pub type Coordinate = Int where -farthest <= it <= farthest
pub type Percent = Int where 0 <= it <= 100

// `look` is a random number that lets each drop be drawn a little differently.
pub data Drop {
  x: Coordinate = 0,
  y: Coordinate = 0,
  speed_x: Speed = 0,
  speed_y: Speed = 0,
  volume: Volume,
  look: u8 = 0,
}

pub spec fn total(drops: [Drop]) -> Int { drops.sum(drop => drop.volume) }

// The list has only been added to.
pub spec fn are_kept(before: [Drop], after: [Drop]) -> Bool {
  before.size <= after.size and every i in 0..before.size { after[i] == before[i] }
}

pub fn limit_speed(speed: Int) -> Speed { speed.clamp(-max_speed, max_speed) }

// A drop's size, in millimeters: the side of the largest cube that it could fill.
pub fn Drop.width(self) -> Width {
  claim result * result * result <= @volume < (result + 1) * (result + 1) * (result + 1)

  // This is called for every drop at every tick, so it takes long strides first.
  var width: Width = 1
  while (width + 4) * (width + 4) * (width + 4) <= @volume { width += 4 }
  while (width + 1) * (width + 1) * (width + 1) <= @volume { width += 1 }
  width
}

// Moves the drop for one tick. The air drags it toward the wind's speed, and has more hold on a
// small drop, so large ones plunge while mist drifts.
pub fn Drop.fall(edit self, wind: Speed, edit dice: Dice) {
  claim @volume == old @volume

  inertia = 7 * @width()
  gust = wind + dice.within(12_000)
  @speed_x = limit_speed(@speed_x + (gust - @speed_x) / inertia)
  @speed_y = limit_speed(@speed_y + gravity - @speed_y / inertia)
  @x = (@x + @speed_x / ticks_a_second).clamp(-farthest, farthest)
  @y = (@y + @speed_y / ticks_a_second).clamp(-farthest, farthest)
}

// How much of the drop turns to vapor in one tick. The loss grows with the width, and the volume
// with its cube, so small drops go far sooner. `luck` is random, and rounds the loss up or down.
pub fn Drop.evaporation(self, humidity: Percent, luck: u8) -> Int {
  claim 0 <= result <= @volume
  claim if humidity == 100 { result == 0 }
  claim if humidity <= 80 { result > 0 }

  min(@volume, ((@width() + 16) * (100 - humidity) + luck) / 256)
}

pub proof fn damp_air_protects(drop: Drop, drier: Percent, damper: Percent, luck: u8) {
  require drier <= damper
  claim drop.evaporation(damper, luck) <= drop.evaporation(drier, luck)
}
