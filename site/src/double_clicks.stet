// The first click of a double click may close a dialog. This keeps the second from acting on
// whatever was behind it.
import browser

const longest_gap_ms = 500.0
const farthest_pixels = 20.0

// Where and when a pointer was pressed or let go.
data Mark { x: F64, y: F64, time_ms: F64 }

type Input = press(Mark) | release(Mark) | click | key | dialog_closed

// How far a double click in a dialog has got. It goes through these in order, or back to `idle`.
type Stage = idle | released(Mark) | closed_dialog(release: Mark) | ignoring_press

fn Stage.after(self, input: Input) -> Stage {
  match (self, input) {
    (:idle | :released(_), :release(mark)) => :released(mark)
    (:released(mark), :dialog_closed) => :closed_dialog(mark)
    (:closed_dialog(release), :press(press)) if is_soon_and_near(release, press) => :ignoring_press

    // It was some other press, or the one that's ignored is over.
    (:closed_dialog(_) | :ignoring_press, :press(_)) | (:ignoring_press, :click) => :idle

    // A key may close a dialog too, and then no click has.
    (:released(_), :key) | (:closed_dialog(_), :dialog_closed) => :idle
    else => self
  }
}

fn is_soon_and_near(release: Mark, press: Mark) -> Bool {
  press.time_ms - release.time_ms <= longest_gap_ms
    and (press.x - release.x).hypot(press.y - release.y) <= farthest_pixels
}

var stage = Stage.idle

fn hear(input: Input) { @stage = @stage.after(input) }

// Call this when a dialog closes.
pub fn note_closing() { hear(:dialog_closed) }

fn mark_of(event: PointerEvent) -> Mark {
  Mark { x: event.client_x, y: event.client_y, time_ms: event.time_stamp }
}

// Goes round all of the page, and judges each press on it. One that's ignored clicks no button, and
// each of the others is sent to `on.press`, for whatever acts as soon as the pointer is down.
pub view Guard(children: view(), on.press: PointerEvent) {
  fn judge(press: PointerEvent) {
    hear(:press(mark_of(press)))
    if @stage != :ignoring_press { on.press(press) }
  }

  // These listeners hear an event before its target does, even in a dialog.
  fn listen(element: HTMLElement) {
    element.on_keydown(_ => hear(:key), capture: true)
    element.on_click(click => {
      is_by_pointer = click.detail > 0
      if @stage == :ignoring_press and is_by_pointer { click.stop_propagation() }
      hear(:click)
    }, capture: true)
  }

  <div
    on.mount={listen(element)}
    on.pointerdown={judge(event)}
    on.pointerup={hear(:release(mark_of(event)))}
  >
    children()
  </div>
}
