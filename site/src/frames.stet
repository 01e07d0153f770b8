// The loop that owns the world. On each frame it has play.stet bring the world up to date, and then
// draws it.
import browser
import graphics
import ./device
import ./messages
import ./pace { Pace }
import ./play
import ./scene/painter { Painter }
import ./world { World }

const report_interval_ms = 200.0

// The time of a frame that hasn't been played yet.
var due_frame: F64? = none

task watch_frames {
  loop { @due_frame = await Window.next_frame() }
}

// The world isn't in a var, since the page would then search all of its drops for changes.
pub fn run(canvas: HTMLCanvasElement) {
  var world = play.open_first()
  loop {
    _ = await next_frame(edit world)
    if device.has_gpu == true { await run_on_gpu(edit world, canvas) }
  }
}

// Returns if the GPU is lost, even when there's a new one by the next frame, as in a hidden tab.
fn run_on_gpu(edit world: World, canvas: HTMLCanvasElement) {
  lost_before = device.gpus_lost
  var painter = Painter()
  var pace = Pace(await next_frame(edit world)), last_report = 0.0
  loop {
    now = await next_frame(edit world)
    if device.gpus_lost != lost_before { return }

    for _ in 0..pace.ticks_until(now) { play.step(edit world) }
    if now - last_report >= report_interval_ms {
      play.report_on(world)
      last_report = now
    }

    graphics.resize_to_display(canvas)
    painter.draw(canvas, world, play.shows_air, messages.outlines_rock)
  }
}

// Returns the time of the next frame, once all that the player has asked for has been done.
fn next_frame(edit world: World) -> F64 {
  loop {
    await until @due_frame is not none or play.cannot_wait
    play.make_moves(edit world)
    play.open_chosen(edit world)
    if @due_frame.take() is some(now) { return now }
  }
}
