// What the page does when the browser takes its GPU away.
import test_tabs { wait }
import ./helpers/pictures { color_at, is_orange, watch }
import ./helpers/tabs { drag, open_game, point_at }

with test_tabs

test "the game outlasts a GPU that's lost and found while the tab is hidden" {
  set_time_limit(20m)
  tab = open_game()
  drag(tab, (2.0, 30.0), (18.0, 34.0))
  wait(200ms)
  tab.hide()
  tab.lose_gpu(missing_for: 1s)
  wait(5s)
  tab.show()
  watch(tab, 300ms)
  expect is_orange(color_at(tab, 12.0, 32.8)) and is_orange(color_at(tab, 45.0, 30.0))
}

// A hidden tab has no frames, so the page may get none at any stage of an outage.
type Stage = before_loss | while_missing | once_found

test "whenever the tab is hidden in an outage, the same cliff comes back and can be shaped" {
  set_time_limit(20m)
  (hidden_at, shown_at) = each(
    (Stage.before_loss, Stage.while_missing),
    (Stage.before_loss, Stage.once_found),
    (Stage.while_missing, Stage.once_found),
  )
  tab = open_game()
  drag(tab, (2.0, 30.0), (18.0, 34.0))
  for _ in 0..2 {
    for stage in Stage.all {
      if stage == hidden_at { tab.hide() }
      if stage == shown_at { tab.show() }
      if stage == :before_loss { tab.lose_gpu(missing_for: 3s) }
      wait(2500ms)
    }
  }

  drag(tab, (-38.0, 50.0), (-26.0, 50.0))
  watch(tab, 300ms)
  expect is_orange(color_at(tab, 12.0, 32.8)) and tab.is_visible("12 ledges left")
}

test "a ledge that's let go while there's no GPU doesn't follow the pointer afterward" {
  set_time_limit(20m)
  tab = open_game()
  point_at(tab, 2.0, 30.0)
  tab.pointer_down()
  point_at(tab, 18.0, 34.0)
  wait(200ms)
  tab.lose_gpu(missing_for: 1s)
  tab.pointer_up()
  wait(3s)
  point_at(tab, -14.0, 40.0)
  watch(tab, 0s)
  expect is_orange(color_at(tab, 12.0, 32.8))
}

type Interruption = outage | question

test "whatever interrupts a drag, the ledge stays where it was let go" {
  set_time_limit(20m)
  interruption = each(Interruption.all)
  tab = open_game()
  drag(tab, (2.0, 50.0), (18.0, 54.0))
  point_at(tab, 10.0, 52.0)
  tab.pointer_down()
  point_at(tab, 10.0, 32.0)
  wait(200ms)
  if interruption == :question { tab.press("c") } else { tab.lose_gpu(missing_for: 1s) }
  tab.pointer_up()
  wait(3s)
  if interruption == :question { tab.click("Cancel") }
  point_at(tab, -14.0, 40.0)
  watch(tab, 300ms)
  expect is_orange(color_at(tab, 12.0, 32.8)) and not is_orange(color_at(tab, -12.0, 40.8))
}
