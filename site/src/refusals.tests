import test_tabs { BrowserTab, css, wait }
import ./challenges { Challenge }
import ./helpers/pictures { color_at, row_has, watch }
import ./helpers/places { at_meters }
import ./helpers/random_play { Play, grid_point, perform }
import ./helpers/tabs { choose, drag, hold, open_game, tap }
import ./span { Span }
import ./world

// In meters, on a cliff that has one ledge if it may.
fn refusal_in(challenge: Challenge, x: F64, y: F64) -> Refusal? {
  var waterfall = Waterfall(1, challenge: challenge)
  _ = waterfall.add_ledge(Span(at_meters(40.0, 40.0), at_meters(48.0, 40.0)))
  refusal_at(at_meters(x, y), waterfall)
}

test refusal_in {
  :first_water, 0.0, 40.0  => some(:no_ledges_left)
  :first_water, 52.0, 50.0 => some(:weak_rock)
  :first_water, 0.0, 17.0  => none
  :hard_rock, 0.0, 17.0    => some(:hard_lip)
  :hard_rock, 0.0, 22.0    => none
  :free_play, -52.0, 50.0  => some(:weak_rock)
  :free_play, 35.0, 17.0   => some(:weak_rock)
  :free_play, 7.5, 80.0    => some(:weak_rock)
  :free_play, 49.0, 40.0   => none
  :free_play, 0.0, 3.0     => none
  :free_play, -70.0, 40.0  => none
  :free_play, 45.0, 82.0   => none
  :free_play, 60.0, 95.0   => none
}

test "a press that's refused changes nothing, and one on the bearing rock that isn't lays or takes a ledge" (
  challenge: Challenge,
  play: Play,
) {
  var played = world.World(1, challenge: challenge)
  for (gesture, _) in play {
    if gesture is :drag(column, row, _, _, _) {
      at = grid_point(column, row)
      var waterfall = copy played.waterfall, pressing = hand.Hand()
      pressing.press(at, :shape, edit waterfall)
      is_idle = waterfall == played.waterfall and pressing.target(waterfall).ledge_index() is none
      is_refused = refusal_at(at, played.waterfall) is not none
      if is_refused { expect is_idle }
      if span.is_on_cliff(at) { expect is_refused == is_idle }
    }

    perform(edit played, gesture)
  }
}

// On the bottom edge of the rock that can bear a ledge.
fn is_outlined(tab: BrowserTab) -> Bool { row_has(tab, 22.0, 72.0, color => color.g > 220) }

test "the page says briefly why a press does nothing, and outlines the rock that can bear a ledge"
    with test_tabs {
  set_time_limit(20m)
  tab = open_game()
  choose(tab, "First Water")
  drag(tab, (-4.0, 30.0), (8.0, 33.0))
  watch(tab, 0s)
  expect tab.is_visible("There are no ledges left.") and not is_outlined(tab)

  tap(tab, 52.0, 50.0)
  wait(200ms)
  expect tab.is_visible("That rock can't bear a ledge. The outlined rock can.") and is_outlined(tab)
  expect [-48.0, 48.0].all(x => [40.0, 41.0, 42.0].any(y => color_at(tab, x, y).b > 200))
  watch(tab, 1s)
  expect tab.count(css(".toast")) == 1
  watch(tab, 3s)
  expect tab.count(css(".toast")) == 0 and not is_outlined(tab)

  tab.set_gpu_drawing(false)
  choose(tab, "Hard Rock")
  hold(tab, 0.0, 17.0)
  expect tab.is_visible("This lip is too hard to chip.")
  expect tab.stored_keys(:local) == ["challenge"]

  // Nothing is said of the sky, of Mend, or of a press that works.
  wait(4s)
  tap(tab, 0.0, 3.0)
  tap(tab, 0.0, 40.0)
  tab.click("Mend")
  for (x, y) in [(0.0, 17.0), (52.0, 50.0)] { tap(tab, x, y) }
  expect tab.count(css(".toast")) == 0
}
