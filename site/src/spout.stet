// A place where gathered water lets go of the rock: a stretch of the lip, or the end of a ledge.
import ./dice { Dice, Reach }
import ./drops { Drop, Speed, are_kept, limit_speed, total }

pub type UsualVolume = Int where 100 <= it <= 16_000

pub type NearCliff = Int where -100_000 <= it <= 100_000

// Its drops start within `spread` of (x, y), with about that speed and volume.
pub data Spout {
  x: NearCliff,
  y: NearCliff,
  spread: Reach,
  speed_x: Speed = 0,
  usual_volume: UsualVolume,
}

// The average of the drops that `drip` makes.
pub fn Spout.usual_drop(self) -> Drop {
  Drop { x: @x, y: @y + 50, speed_x: @speed_x, speed_y: 2250, volume: @usual_volume }
}

// Turns the water that's hanging here into drops, until too little is left for the next one.
pub fn Spout.drip(self, edit hanging: Size, edit falling: List<Drop>, edit dice: Dice) {
  claim hanging + total(falling) == old hanging + total(old falling)
  claim hanging * 2 < @usual_volume * 3
  claim are_kept(old falling, falling)
  claim every i in (old falling).size..falling.size {
    (falling[i].x - @x).abs() <= @spread and 0 <= falling[i].y - @y < 100
  }

  loop {
    volume = @usual_volume + dice.within(@usual_volume / 2)
    if volume > hanging { return }
    hanging -= volume
    falling.push(Drop {
      x: @x + dice.within(@spread),
      y: @y + dice.below(100),
      speed_x: limit_speed(@speed_x + dice.within(300)),
      speed_y: 1500 + dice.below(1500),
      volume,
      look: u8(dice.below(256)),
    })
  }
}
