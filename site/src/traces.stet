// What the water leaves in each cell of the air: dampness, mist, and in time moss on the rock.
// These are only for the eye. They hold no water, and have no effect on it.
import shading { mix, saturate, smoothstep }
import ./air { cell_at, cell_count }
import ./waterfall { Waterfall }

// A drop with fewer microliters than these counts as mist, or else as spray.
const mist_volume = 500
const spray_volume = 2400

// `damp` and `moss` run from 0.0 to 1.0. `mist` is how many fine drops the cell usually has, and
// `spray` is the milliliters of spray in it.
pub data Trace { damp: F32 = 0, mist: F32 = 0, spray: F32 = 0, moss: F32 = 0 }
pub Trace is vector

pub type Traces { pub readonly cells: List<Trace> } where cells.size == cell_count

pub fn Traces.new() -> Traces { Traces { cells: List.filled(cell_count, Trace {}) } }

// `seconds` is the time since the last call, which should be a small part of a second.
pub fn Traces.follow(edit self, waterfall: Waterfall, seconds: F32) {
  for cell, edit trace in @cells {
    trace.damp = mix(trace.damp, F32(waterfall.air.humidity(cell)) / 100, seconds * 3)
    trace.mist *= 1 - seconds
    trace.spray *= 1 - seconds * 3
    trace.moss = saturate(mix(trace.moss, smoothstep(0, 0.08, trace.damp), seconds / 60))
  }

  for drop in waterfall.drops {
    edit trace = @cells[cell_at(drop.x, drop.y)]
    if drop.volume < mist_volume {
      trace.mist += seconds
    } else if drop.volume < spray_volume {
      trace.spray += F32(drop.volume) / 1000 * seconds * 3
    }
  }
}

test "mist hangs where the drops have shrunk, and moss grows where the air is damp" {
  var waterfall = Waterfall(1), traces = Traces()
  for _ in 0..1200 {
    waterfall.step(0)
    traces.follow(waterfall, 1.0 / 60.0)
  }

  (high, middle) = (traces.cells[cell_at(0, 19_000)], traces.cells[cell_at(0, 37_000)])
  expect middle.mist > 1 and middle.mist > 3 * high.mist
  expect high.moss > 0.1 and high.damp > 0.2
  expect traces.cells[cell_at(50_000, 30_000)] == Trace {}
}
