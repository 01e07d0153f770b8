// The first click of a double click may close a dialog. This keeps the second from acting on
// whatever was behind it.
import browser

const longest_gap_ms = 500.0
const farthest_pixels = 20.0

// It's none if a key has been pressed since, as one may close a dialog too.
var last_release: PointerEvent? = none

// The release that closed a dialog, until the next press.
var closing_release: PointerEvent? = none
var ignores_click = false

// Call this when a dialog closes.
pub fn note_closing() { @closing_release = @last_release }

// Whether a press is the next after one that closed a dialog, and so soon and near that it should
// do nothing.
pub fn is_second(press: PointerEvent) -> Bool {
  release = @closing_release else return false
  distance = (press.client_x - release.client_x).hypot(press.client_y - release.client_y)
  press.time_stamp - release.time_stamp <= longest_gap_ms and distance <= farthest_pixels
}

// Goes round all of the page. It keeps such a press from clicking any button, but whatever acts as
// soon as the pointer is down has to ask `is_second`.
pub view Guard(children: view()) {
  // These listeners hear an event before its target does, even in a dialog.
  fn listen(element: HTMLElement) {
    element.on_keydown(_ => @last_release = none, capture: true)
    element.on_click(click => {
      is_by_pointer = click.detail > 0
      if replace(edit @ignores_click, false) and is_by_pointer { click.stop_propagation() }
    }, capture: true)
  }

  <div
    on.mount={listen(element)}
    on.pointerdown={(@ignores_click, @closing_release) = (is_second(event), none)}
    on.pointerup={@last_release = event}
  >
    children()
  </div>
}
