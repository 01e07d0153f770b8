// How many ticks each frame gets. Ticks are all the same length, at any frame rate.
import ./drops { ticks_a_second }

const tick_ms = 1000.0 / F64(ticks_a_second)

// On most screens a frame comes about once a tick, but a little early or late. Starting this part
// of the way into a tick keeps that from giving one frame no tick, and the next two.
const head_start = 0.25

// A hidden tab gets no frames, and a slow one gets few. Time beyond this many ticks is dropped, so
// that no frame has a long gap to make up.
const most_ticks = 6.0

pub type Pace { last_frame_ms: F64, unspent_ms: F64 = head_start * tick_ms }

pub fn Pace.new(first_frame_ms: F64) -> Pace { Pace { last_frame_ms: first_frame_ms } }

pub fn Pace.ticks_until(edit self, frame_ms: F64) -> Int {
  @unspent_ms = min(@unspent_ms + frame_ms - @last_frame_ms, (most_ticks + head_start) * tick_ms)
  @last_frame_ms = frame_ms
  var ticks = 0
  while @unspent_ms >= tick_ms {
    @unspent_ms -= tick_ms
    ticks += 1
  }

  ticks
}
