// The page: a canvas that fills the window, with the controls laid over it.
must only panic explicitly

import browser
import shading { vec2 }
import widgets/dialog
import widgets/toasts
import widgets/tooltips
import ./bests
import ./camera
import ./controls { ChallengeList, Toolbar }
import ./device
import ./double_clicks
import ./frames
import ./hand { Tool }
import ./keeping
import ./panels { Journal, Signposts }
import ./play
import ./span { Point }

// Nothing else can replace what's kept.
claim never uses Storage.set except [
  keeping.keep_if_changed,
  keeping.keep_if_best,
  keeping.keep_choice,
]

// A tab's bests come only from wins, and from what's kept.
claim never uses bests.Bests.offer except [keeping.keep_if_best, keeping.take_up_bests]

view Page() {
  <main class="dark" on.keydown={controls.press_key(event)}>
    <double_clicks.Guard>
      <Scene tool={controls.tool}/>
      if device.has_gpu == false {
        <p class="notice glass">"This page needs WebGPU."</p>
      } else {
        <Journal report={play.report} shows_air={play.shows_air}/>
        <Signposts report={play.report}/>
        <Toolbar/>
      }
      <ChallengeList/>
      <dialog.ConfirmDialog/>
      <toasts.ToastList/>
      <tooltips.Tooltips/>
    </double_clicks.Guard>
  </main>
}

fn point_of(event: PointerEvent) -> Point {
  size = vec2(F32(max(event.width, 1.0)), F32(max(event.height, 1.0)))
  camera.point_under(vec2(F32(event.x), F32(event.y)) / size, size.x / size.y)
}

// A mouse's other buttons are left to the browser. A finger counts as the main one.
const main_button = 0
const right_button = 2

fn is_for_cliff(event: PointerEvent) -> Bool {
  event.pen or event.button == main_button or event.button == right_button
}

// If a mouse's button is let go while another is down, the browser reports only a move.
fn has_let_go(event: PointerEvent) -> Bool {
  mouse = browser.event_of(event.handle)?.as<MouseEvent>() else return false
  main_and_right_bits = 0b11
  not event.pen and is_for_cliff(event) and (mouse.buttons & main_and_right_bits) == 0
}

view Scene(tool: Tool) {
  // There's one hand, so while a finger is down the others are ignored.
  var held_by: Int? = none

  fn press(event: PointerEvent) {
    if not is_for_cliff(event) or double_clicks.is_second(event) { return }
    if @held_by is some(id) and id != event.id { return }
    @held_by = event.id
    play.send(:press(point_of(event), if event.button == right_button { :mend } else { tool }))
  }

  fn follow(event: PointerEvent) {
    if (@held_by else event.id) == event.id { play.send(:point(point_of(event))) }
    if has_let_go(event) { lift(event) }
  }

  fn lift(event: PointerEvent) {
    if @held_by != event.id { return }
    @held_by = none
    play.send(if event.touch { :leave } else { :release })
  }

  <canvas
    role="img"
    aria-label="A thin river falls from a desert cliff. Press the lip to chip a notch, and drag on the cliff to lay a ledge."
    on.mount={await frames.run(element)}
    on.pointerdown={press(event)}
    on.pointermove={follow(event)}
    on.pointerup={lift(event)}
    on.pointercancel={lift(event)}
    on.pointerleave={if @held_by is none { play.send(:leave) }}
    on.contextmenu={event.prevent_default()}
  ></canvas>
}
