// What the page says about the game as it's played. keeping.stet gives its own warnings.
import widgets/toasts
import ./ground { garden_count }
import ./play
import ./refusals { Refusal }
import ./world { Win }

// The rock that can bear a ledge is outlined for as long as a message speaks of it.
pub var outlines_rock = false

task announce_full_bloom {
  run while play.report.challenge == :free_play and play.report.blooming() == garden_count

  toasts.show("All seven gardens are in bloom.", kind: :success)
}

pub fn announce_win(win: Win, is_new_best: Bool) {
  won = "You won {win.challenge.title} with {win.cliff.spans.size.with_noun("ledge", "ledges")}"
  toasts.show(
    if is_new_best { "{won}, a new best!" } else { "{won}. Your best stands." },
    kind: :success,
  )
}

// A toast with a button goes when its action is restarted, so these never pile up.
pub action explain(refusal: Refusal) {
  restart if running

  @outlines_rock = refusal == :weak_rock
  _ = await toasts.show_with_button(refusal.reason, "OK", duration: 3s)
  @outlines_rock = false
}
