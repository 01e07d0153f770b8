import test_tabs { css, wait }
import ./helpers/tabs { choose, desktop, drag, hold, lit_buttons, open_game, tap }

with test_tabs

test "the toolbar builds the example, takes back a ledge and clears the cliff" {
  set_time_limit(20m)
  tab = open_game(is_drawn: true)
  tab.set_gpu_drawing(false)
  tab.click("Example")
  wait(400ms)
  expect tab.is_visible("4 ledges left")

  tab.press("m")
  expect tab.attribute("Mend", "aria-pressed") == "true"
  hold(tab, -16.0, 32.0)
  expect tab.is_visible("5 ledges left")

  tab.click("Clear")
  tab.click("Cancel")
  wait(400ms)
  expect tab.is_visible("5 ledges left")

  tab.click("Clear")
  tab.click("Give them up")
  wait(400ms)
  expect tab.is_visible("14 ledges left") and tab.has_text(css(".advice"), "chip a notch")
}

test "Clear asks before it takes a ledge that has only just been laid" {
  set_time_limit(20m)
  tab = open_game()
  tap(tab, 2.0, 30.0)
  tab.press("c")
  expect tab.is_visible("Give them up")
}

test "Clear and Example ask whenever there's work to lose, however new, and only then" {
  set_time_limit(20m)
  tab = open_game(wait_for: 0s)
  for (key, y) in [("c", 17.0), ("c", 30.0), ("e", 17.0), ("e", 30.0)] {
    // The pauses fall before the next frame, and at each frame until the figures are refreshed.
    for pause in [0ms, 100ms, 200ms, 300ms] {
      wait(300ms)
      tab.press("c")
      expect not tab.is_visible("Give them up")

      tap(tab, 2.0, y)
      wait(pause)
      tab.press(key)
      expect tab.is_visible("Give them up")

      tab.click("Cancel")
      tab.press("c")
      tab.click("Give them up")
    }
  }
}

test "holding A down doesn't turn the chart off again" {
  set_time_limit(20m)
  tab = open_game(wait_for: 0s)
  tab.key_down("a")
  tab.key_repeat("a")
  expect tab.attribute("Air", "aria-pressed") == "true"
}

test "a key that's held down does no more than it did when it was pressed" {
  set_time_limit(20m)
  tab = open_game()

  // From the last, so that Clear and Example find a bare cliff and ask nothing. Best has Example's
  // key, and Undo, which would take the Example back, has its own test in undo.tests.
  for command in reverse Command.all.filter(it => it is not :best | :undo) {
    tab.key_down(command.keys)
    wait(500ms)
    if command == :challenges { tab.click("Close") }
    lit = lit_buttons(tab)
    for _ in 0..3 {
      tab.key_repeat(command.keys)
      expect lit_buttons(tab) == lit and tab.count(css("dialog")) == 0
    }

    tab.key_up(command.keys)
  }

  expect tab.is_visible("4 ledges left") and lit_buttons(tab) == ["Shape", "Air"]
}

test "Clear and Example go back to Shape, choosing and Cancel don't, and Air stays on" {
  set_time_limit(20m)
  tab = open_game(window: desktop)
  drag(tab, (0, 40), (10, 40))
  for command in ["Mend", "Air"] { tab.click(command) }
  for title in ["Gale", "Free play"] {
    choose(tab, title)
    expect lit_buttons(tab) == ["Mend", "Air"]
  }

  tab.click("Clear")
  tab.click("Cancel")
  expect lit_buttons(tab) == ["Mend", "Air"]
  tab.click("Clear")
  tab.click("Give them up")
  expect lit_buttons(tab) == ["Shape", "Air"]

  for command in ["Mend", "Example"] { tab.click(command) }
  expect lit_buttons(tab) == ["Shape", "Air"]
}
