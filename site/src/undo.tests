// Undo on the page. history.tests tries it on a world alone.
import test_tabs { BrowserTab, css, wait }
import ./helpers/kept_cliffs { cliff_text, kept_in, ledge_text, ledge_texts, lies_at }
import ./helpers/tabs {
  choose, desktop, drag, figures_on, hold, lit_buttons, open_game, point_at, reload, tap,
}
import ./layouts { Layout }

with test_tabs

test "Undo takes back a drag, a ledge and a notch, each exactly, and is then disabled" {
  set_time_limit(20m)
  tab = open_game()
  tab.press("z")
  expect tab.is_disabled("Undo") and tab.stored_keys(:local) == []

  hold(tab, 0.0, 17.0)
  notched = kept_in(tab)
  drag(tab, (-4.0, 30.0), (8.0, 33.0))
  laid = kept_in(tab)
  point_at(tab, 2.0, 31.5)
  tab.pointer_down()
  for step in 1..=10 {
    point_at(tab, 2.0, 31.5 + F64(step))
    wait(100ms)
  }

  tab.pointer_up()
  expect lies_at(kept_in(tab).spans[0], (-4, 40), (8, 43))

  tab.click("Undo")
  expect kept_in(tab) == laid
  tab.click("Undo")
  expect tab.is_visible("14 ledges left") and kept_in(tab) == notched and notched.depths[14] == 12
  tab.click("Undo")
  expect kept_in(tab) == Layout.bare() and tab.is_disabled("Undo")

  // The keys are still heard, though the button that had the focus is disabled.
  tab.press("m")
  expect lit_buttons(tab) == ["Mend"]
}

test "Z, Ctrl+Z and Cmd+Z each take back one change, a held Z no more, and nothing redoes it" {
  set_time_limit(20m)
  tab = open_game()
  for y in [30.0, 40.0, 50.0, 60.0, 70.0] { tap(tab, 0.0, y) }
  tab.key_down("z")
  for _ in 0..3 { tab.key_repeat("z") }
  tab.key_up("z")
  expect tab.is_visible("10 ledges left")
  tab.press("ctrl+z")
  expect tab.is_visible("11 ledges left")
  tab.press("meta+z")
  expect tab.is_visible("12 ledges left")

  for keys in ["ctrl+shift+z", "meta+shift+z", "ctrl+y"] { tab.press(keys) }
  expect tab.is_visible("12 ledges left")
}

test "Undo brings back a cleared Example without asking, and a reload forgets the changes" {
  set_time_limit(20m)
  tab = open_game()
  tab.click("Example")
  example = kept_in(tab)
  wait(40s)
  tab.click("Clear")
  tab.click("Give them up")
  tab.click("Undo")
  expect tab.count(css("dialog")) == 0 and tab.is_visible("4 ledges left")
  expect figures_on(tab)[3] >= 480

  // What has come back counts as work.
  tab.press("c")
  expect tab.is_visible("Give them up")

  reload(tab)
  expect kept_in(tab) == example and example.depths.count(depth => depth == 12) == 2
  expect tab.is_visible("4 ledges left") and tab.is_disabled("Undo")

  // With nothing to take back, Z doesn't even end a gesture. The drag enables Undo at once.
  point_at(tab, -9.0, 50.0)
  tab.pointer_down()
  tab.press("z")
  point_at(tab, -9.0, 53.0)
  tab.pointer_up()
  expect lies_at(kept_in(tab).spans[3], (-13, 53), (-5, 53)) and tab.is_enabled("Undo")
}

test "Undo puts a mended ledge back in its place in the order, and goes back through 50 moves" {
  set_time_limit(20m)
  tab = open_game()
  for y in [30.0, 40.0, 50.0] { drag(tab, (0.0, y), (10.0, y)) }
  laid = kept_in(tab)
  tab.click("Mend")
  tap(tab, 5.0, 30.0)
  expect kept_in(tab).spans == laid.spans[1..]
  tab.press("z")
  expect kept_in(tab) == laid and lit_buttons(tab) == ["Mend"]

  tab.click("Shape")
  for count in 0..50 {
    (from, to) = if count % 2 == 0 { (50.0, 53.0) } else { (53.0, 50.0) }
    point_at(tab, 5.0, from)
    tab.pointer_down()
    point_at(tab, 5.0, to)
    tab.pointer_up()
  }

  for _ in 0..49 { tab.press("z") }
  expect lies_at(kept_in(tab).spans[2], (0, 53), (10, 53))
  tab.press("z")
  expect kept_in(tab) == laid
}

test "what leaves the cliff as it was isn't a change to take back" {
  set_time_limit(20m)
  tab = open_game()
  drag(tab, (-4.0, 30.0), (8.0, 33.0))
  tap(tab, 0.0, 3.0)
  hold(tab, 2.0, 31.5)
  point_at(tab, 30.0, 60.0)
  tab.right_click(css("canvas"))
  tab.click("Air")
  tab.click("Clear")
  tab.click("Cancel")
  tab.click("Undo")
  expect tab.is_visible("14 ledges left") and tab.is_disabled("Undo")
  expect lit_buttons(tab) == ["Shape", "Air"]
}

test "Undo ends the gesture that's under way and takes it back, and the pointer then shapes nothing" {
  set_time_limit(20m)
  tab = open_game()
  drag(tab, (-4.0, 30.0), (8.0, 33.0))
  first = kept_in(tab)
  point_at(tab, 20.0, 50.0)
  tab.pointer_down()
  point_at(tab, 30.0, 52.0)

  // It's a change and then another, so it replaces what another tab has kept meanwhile.
  tab.store(:local, "cliff", cliff_text(0, ledge_texts(9)))
  tab.press("ctrl+z")
  expect tab.is_visible("13 ledges left") and kept_in(tab) == first
  point_at(tab, 35.0, 60.0)
  tab.pointer_up()
  expect tab.is_visible("13 ledges left") and kept_in(tab) == first

  point_at(tab, 0.0, 17.0)
  tab.pointer_down()
  wait(500ms)
  tab.press("z")
  wait(2s)
  tab.pointer_up()
  expect kept_in(tab) == first and first.depths.sum() == 0
}

test "each challenge's changes outlast a visit to another, and a lost GPU" {
  set_time_limit(20m)
  tab = open_game()
  for y in [30.0, 40.0] { tap(tab, 0.0, y) }
  two = kept_in(tab)
  choose(tab, "Gale")
  expect tab.is_disabled("Undo")
  tap(tab, 0.0, 50.0)

  choose(tab, "Free play")
  tab.lose_gpu(missing_for: 1s)
  wait(3s)
  tab.click("Undo")
  expect kept_in(tab).spans == two.spans[..1] and kept_in(tab, under: "cliff.gale").spans.size == 1

  choose(tab, "Gale")
  expect tab.is_visible("3 ledges left")
  tab.click("Undo")
  expect kept_in(tab, under: "cliff.gale") == Layout.bare() and tab.is_disabled("Undo")
  expect kept_in(tab).spans == two.spans[..1]
}

// ## Undo, and another tab's work

fn lay_two(tab: BrowserTab) {
  for y in [30.0, 40.0] { drag(tab, (-30.0, y), (-20.0, y)) }
}

test "choosing a cliff that another tab has kept forgets that challenge's changes, and no other's" {
  set_time_limit(20m)
  tab = open_game(window: desktop)
  lay_two(tab)
  choose(tab, "Gale")
  drag(tab, (0.0, 60.0), (10.0, 62.0))
  theirs = cliff_text(0, [30, 40, 50, 60].map(y => ledge_text(0, y, 10, y)))
  tab.store(:local, "cliff", theirs)
  four = kept_in(tab)

  choose(tab, "Free play")
  expect tab.is_visible("10 ledges left") and tab.is_disabled("Undo")
  tab.press("z")
  expect tab.is_visible("10 ledges left") and tab.stored(:local, "cliff") == theirs

  drag(tab, (20.0, 50.0), (30.0, 52.0))
  expect tab.is_visible("9 ledges left")
  tab.click("Undo")
  expect kept_in(tab) == four and tab.is_disabled("Undo")

  choose(tab, "Gale")
  expect tab.is_visible("3 ledges left")
  tab.click("Undo")
  expect tab.is_visible("4 ledges left")
}

test "choosing the cliff that this tab left keeps its changes, even if the browser won't keep it" {
  set_time_limit(20m)
  is_full = each(false, true)
  tab = open_game(window: desktop)
  tab.set_storage_full(is_full)
  lay_two(tab)
  choose(tab, "Gale")
  choose(tab, "Free play")
  tab.click("Undo")
  expect tab.is_visible("13 ledges left")

  // It's the first that's left, since Mend finds it.
  point_at(tab, -25.0, 30.0)
  tab.right_click(css("canvas"))
  expect tab.is_visible("14 ledges left")
}

test "a tab that stays on its challenge keeps its changes, whatever another tab keeps there" {
  set_time_limit(20m)
  tab = open_game()
  lay_two(tab)
  two = kept_in(tab)
  tab.store(:local, "cliff", cliff_text(0, ledge_texts(4)))
  choose(tab, "Free play")
  tab.click("Undo")
  expect kept_in(tab).spans == two.spans[..1]
}
