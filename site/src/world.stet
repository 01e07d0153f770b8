// The whole world as plain values. The files in scene/ draw it.
import ./daylight { Light }
import ./drops { ticks_a_second }
import ./waterfall { Waterfall }

pub type World { pub waterfall: Waterfall, ticks: Size = 0 }

pub fn World.new(seed: u32) -> World { World { waterfall: Waterfall(seed) } }

fn World.seconds(self) -> F64 { F64(@ticks) / F64(ticks_a_second) }

pub fn World.light(self) -> Light { Light.at(@seconds()) }

pub fn World.step(edit self) {
  @ticks += 1
  @waterfall.step(0)
}
