// The page: a canvas that fills the window, with the controls laid over it.
must only panic explicitly

import widgets/dialog
import widgets/toasts
import widgets/tooltips
import ./bests
import ./controls { ChallengeList, Toolbar }
import ./device
import ./double_clicks
import ./keeping
import ./panels { Journal, Signposts }
import ./play
import ./pointer { Scene }

// Nothing else can replace what's kept.
claim never uses Storage.set except [
  keeping.keep_if_changed,
  keeping.keep_if_best,
  keeping.keep_choice,
]

// A tab's bests come only from wins, and from what's kept.
claim never uses bests.Bests.offer except [keeping.keep_if_best, keeping.take_up_bests]

view Page() {
  <main class="dark" on.keydown={controls.press_key(event)}>
    <double_clicks.Guard on.press={pointer.press(value, controls.tool)}>
      <Scene/>
      if device.has_gpu == false {
        <p class="notice glass">"This page needs WebGPU."</p>
      } else {
        <Journal report={play.report} shows_air={play.shows_air}/>
        <Signposts report={play.report}/>
        <Toolbar/>
      }
      <ChallengeList/>
      <dialog.ConfirmDialog/>
      <toasts.ToastList/>
      <tooltips.Tooltips/>
    </double_clicks.Guard>
  </main>
}
