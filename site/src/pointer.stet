// The canvas, and which of a mouse's, a finger's or a pen's presses on it become moves.
import browser
import page
import shading { vec2 }
import ./camera
import ./frames
import ./hand { Tool }
import ./play
import ./span { Point }

// There's one hand, so while a finger is down the others are ignored.
var held_by: Int? = none

pub view Scene() {
  // Presses come through `press`. With its empty handler, the canvas still follows a drag that
  // crosses a button or leaves the window.
  <canvas
    role="img"
    aria-label="A thin river falls from a desert cliff. Press the lip to chip a notch, and drag on the cliff to lay a ledge."
    on.mount={await frames.run(element)}
    on.pointerdown={}
    on.pointermove={follow(event)}
    on.pointerup={lift(event)}
    on.pointercancel={lift(event)}
    on.pointerleave={if @held_by is none { play.send(:leave) }}
    on.contextmenu={event.prevent_default()}
  ></canvas>
}

// Call this with each press on the page, unless it's half of a double click in a dialog.
pub fn press(event: PointerEvent, tool: Tool) {
  if not is_on_canvas(event) or button_of(event) == :other { return }
  if @held_by is some(id) and id != event.id { return }
  @held_by = event.id
  play.send(:press(point_under(event), if event.button == right_button { :mend } else { tool }))
}

fn follow(event: PointerEvent) {
  if (@held_by else event.id) == event.id { play.send(:point(point_under(event))) }
  if has_let_go(event) { lift(event) }
}

fn lift(event: PointerEvent) {
  if @held_by != event.id { return }
  @held_by = none
  play.send(if event.touch { :leave } else { :release })
}

fn is_on_canvas(event: PointerEvent) -> Bool {
  browser.event_of(event.handle)?.target?.as<HTMLCanvasElement>() is not none
}

// A press's own x and y aren't measured from the canvas.
fn point_under(event: PointerEvent) -> Point {
  canvas = page.rect("canvas") else panic("the canvas is always there")
  size = vec2(F32(max(canvas.width, 1.0)), F32(max(canvas.height, 1.0)))
  pixel = vec2(F32(event.client_x - canvas.x), F32(event.client_y - canvas.y))
  camera.point_under(pixel / size, size.x / size.y)
}

// ## Buttons

// These are the browser's numbers. A finger and a pen's tip count as the main button.
const main_button = 0
const right_button = 2
const main_and_right_bits = 0b11

// Whose button an event is about. A mouse's others, such as Back, mean something to the browser and
// are left to it. A pen's don't, and its eraser has a number of its own, so any part of a pen acts
// on the cliff, from when it's pressed until the browser says that it's up.
type Button = main_or_right | other | on_a_pen

fn button_of(event: PointerEvent) -> Button {
  if event.pen { return :on_a_pen }
  if event.button == main_button or event.button == right_button { :main_or_right } else { :other }
}

// If a mouse's button is let go while another is down, the browser reports only a move.
fn has_let_go(event: PointerEvent) -> Bool {
  mouse = browser.event_of(event.handle)?.as<MouseEvent>() else return false
  button_of(event) == :main_or_right and (mouse.buttons & main_and_right_bits) == 0
}
