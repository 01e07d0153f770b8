// The whole world as plain values. The files in scene/ draw it.
import ./air { Wind }
import ./daylight { Light }
import ./drops { ticks_a_second }
import ./waterfall { Waterfall }

pub type World { pub waterfall: Waterfall, ticks: Size = 0 }

pub fn World.new(seed: u32) -> World { World { waterfall: Waterfall(seed) } }

fn World.seconds(self) -> F64 { F64(@ticks) / F64(ticks_a_second) }

pub fn World.light(self) -> Light { Light.at(@seconds()) }

// A light breeze that comes and goes, from either side.
fn World.wind(self) -> Wind {
  ((@seconds() * 0.21).sin() * 1300.0 + (@seconds() * 0.67).sin() * 700.0).to_int_clamped(
    -2000,
    2000,
  )
}

pub fn World.step(edit self) {
  @ticks += 1
  @waterfall.step(@wind())
}
