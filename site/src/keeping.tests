import test_tabs { becomes_true, css, open_blank_tab, wait }
import ./helpers/kept_cliffs { cliff_text, kept_in, ledge_text, ledge_texts, lies_at }
import ./helpers/pictures { row_has, watch }
import ./helpers/tabs { drag, figures_on, hold, open_game, point_at, reload, tap }

with test_tabs

// Where Free play's cliff has always been kept.
const key = "cliff"
const unreadable = "The cliff that was kept couldn't be read."
const not_kept = "The cliff isn't being kept in this browser."

test "a notch and a chute outlast a reload that comes at once, and the river starts again" {
  set_time_limit(20m)
  tab = open_game()
  hold(tab, 0.0, 17.0)
  drag(tab, (-4.0, 30.0), (8.0, 33.0))
  drag(tab, (22.0, 36.0), (8.0, 33.0))
  tab.reload()
  expect tab.is_visible("12 ledges left") and figures_on(tab) == [0, 0, 0, 0]

  kept = kept_in(tab)
  expect kept.depths[13..16] == [6, 12, 6] and kept.depths.sum() == 24 and kept.spans.size == 2
  expect lies_at(kept.spans[0], (-4, 30), (8, 33)) and lies_at(kept.spans[1], (8, 33), (22, 36))

  watch(tab, 8s)
  expect row_has(tab, 23.0, 40.0, color => color.b > 170)
  expect not row_has(tab, 9.0, 40.0, color => color.b > 130)
  [falling, vapor, delivered, river] = figures_on(tab) else panic("a figure is missing")
  expect falling + vapor + delivered == river and 90 < river < 100

  // The next change builds on exactly that cliff.
  tap(tab, -30.0, 60.0)
  expect kept_in(tab).depths == kept.depths and kept_in(tab).spans.size == 3
  expect kept_in(tab).spans[..2] == kept.spans
}

test "the example comes back dry and blooms again, and a cleared cliff comes back bare" {
  set_time_limit(20m)
  tab = open_game()
  tab.click("Example")
  expect becomes_true(45s, () => tab.is_visible("7 of 7 in bloom"))
  reload(tab)
  expect tab.is_visible("0 of 7 in bloom") and tab.is_visible("4 ledges left")
  expect becomes_true(44s, () => tab.is_visible("7 of 7 in bloom"))

  tab.click("Clear")
  tab.click("Give them up")
  reload(tab)
  expect tab.is_visible("14 ledges left") and tab.has_text(css(".advice"), "chip a notch")
  expect tab.count(css(".toast")) == 0
}

test "a cliff that has come back counts as work, even before the first frame" {
  set_time_limit(20m)
  tab = open_game()
  tap(tab, 2.0, each(17.0, 30.0))
  for command in ["Clear", "Example"] {
    tab.reload()
    tab.click(command)
    expect tab.is_visible("Give them up")
  }
}

type Ending = mouse_up | finger_up | canceled_touch | outage

test "however a gesture ends, it's kept without waiting for a frame" {
  set_time_limit(20m)
  tab = open_game()
  for count, ending in Ending.all {
    (before, y) = (tab.stored(:local, key), 30 + count * 10)
    if ending is :finger_up | :canceled_touch {
      tab.finger_down(css("canvas"), 480.0, F64(y + 2) * 5.0)
      tab.finger_move(css("canvas"), 530.0, F64(y + 2) * 5.0)
    } else {
      point_at(tab, 0.0, F64(y))
      tab.pointer_down()
      point_at(tab, 10.0, F64(y))
    }

    expect tab.stored(:local, key) == before
    match ending {
      :mouse_up => tab.pointer_up()
      :finger_up => tab.finger_up()
      :canceled_touch => tab.cancel_touch()
      :outage => tab.lose_gpu()
    }

    spans = kept_in(tab).spans
    expect spans.size == count + 1 and lies_at(spans[count], (0, F64(y)), (10, F64(y)))
  }
}

test "moving and mending are kept too" {
  set_time_limit(20m)
  tab = open_game()
  hold(tab, 0.0, 17.0)
  for y in [30.0, 40.0, 50.0] { drag(tab, (0.0, y), (10.0, y)) }
  drag(tab, (10.0, 40.0), (12.0, 44.0))
  expect lies_at(kept_in(tab).spans[1], (0, 40), (12, 44))

  before = kept_in(tab)
  tab.click("Mend")
  tap(tab, 5.0, 30.0)
  expect kept_in(tab) == Layout { ..before, spans: before.spans[1..] }
  hold(tab, 0.0, 17.0)
  expect kept_in(tab) == Layout { ..Layout.bare(), spans: before.spans[1..] }
}

// ## Several tabs

test "each tab goes on with its own cliff, and the one that was changed last is kept" {
  set_time_limit(20m)
  first = open_game()
  tap(first, 0.0, 30.0)
  second = open_game()
  expect second.is_visible("13 ledges left")
  tap(first, 0.0, 40.0)
  tap(first, 0.0, 50.0)
  wait(400ms)
  expect first.is_visible("11 ledges left") and second.is_visible("13 ledges left")
  reload(second)
  expect second.is_visible("11 ledges left")

  second.lose_gpu(missing_for: 3s)
  reload(second)
  expect second.is_visible("This page needs WebGPU.")
  wait(5s)
  reload(second)
  expect second.is_visible("11 ledges left")

  // Both are dragging at once, and the first to begin is the last to let go.
  for (tab, x) in [(first, -30.0), (second, 30.0)] {
    point_at(tab, x, 60.0)
    tab.pointer_down()
    point_at(tab, x + 10.0, 60.0)
  }

  second.pointer_up()
  first.pointer_up()
  spans = kept_in(second).spans
  expect spans.size == 4 and lies_at(spans[3], (-30, 60), (-20, 60))
}

test "a tab that changes nothing never replaces a newer cliff" {
  set_time_limit(20m)
  command = each("Clear", "Example")
  tab = open_game()
  tab.click(command)
  newer = cliff_text(5, [ledge_text(0, 30, 10, 31)])
  tab.store(:local, key, newer)

  // It presses the sky and the middle of a ledge, mends smooth rock, and repeats the command.
  tap(tab, 0.0, 3.0)
  if command == "Example" { tap(tab, -16.5, 32.1) }
  tab.click("Mend")
  hold(tab, 0.0, 17.0)
  tab.click(command)
  if command == "Example" { tab.click("Give them up") }
  tab.lose_gpu(missing_for: 1s)
  wait(3s)
  tab.hide()
  tab.show()
  reload(tab)
  expect tab.stored(:local, key) == newer and tab.is_visible("13 ledges left")
}

test "a visit without WebGPU leaves what's kept, whatever keys are pressed" {
  text = cliff_text(5, [ledge_text(0, 30, 10, 31)])
  tab = open_blank_tab()
  tab.store(:local, key, text)
  tab.visit("/")
  expect tab.is_visible("This page needs WebGPU.")
  for command in ["c", "e", "h", "z"] {
    tab.press(command)
    expect tab.count(css("dialog")) == 0
  }

  wait(5s)
  tab.reload()
  expect tab.stored(:local, key) == text
}

// ## What's found in the browser

test "a cliff that can't be read or isn't allowed opens bare, says so, and waits for a change" {
  set_time_limit(20m)
  tab = open_game()
  cut_short = cliff_text(12, ledge_texts(2)).first_bytes(100)
  too_wide = cliff_text(0, [ledge_text(0, 30, 20, 30)])
  for text in [Text(cut_short), cliff_text(0, ledge_texts(15)), too_wide, cliff_text(13, [])] {
    tab.store(:local, key, text)
    reload(tab)
    expect tab.is_visible(unreadable)
    expect tab.is_visible("14 ledges left") and tab.has_text(css(".advice"), "chip a notch")
    tab.press("c")
    expect tab.stored(:local, key) == text
  }

  tap(tab, 0.0, 30.0)
  reload(tab)
  expect tab.is_visible("13 ledges left") and not tab.is_visible(unreadable)

  tab.store(:local, key, cliff_text(12, ledge_texts(14)))
  reload(tab)
  expect tab.is_visible("0 ledges left") and not tab.is_visible(unreadable)
}

test "nor is any other text taken for a cliff" {
  slots = "0,".repeat(28)
  text: Text = each(
    "",
    "null",
    "[]",
    "\{}",
    "[".repeat(100_000),
    cliff_text(-1, []),
    cliff_text(0, ledge_texts(20_000)),
    "\{\"depths\":[{slots}0]}",
    "\{\"spans\":[]}",
    cliff_text(0, []).replace("[0,", "["),
    cliff_text(0, []).replace("[0,", "[0,0,"),
    cliff_text(0, []).replace("[0,", "[0.5,"),
    cliff_text(0, ledge_texts(1)).replace("8000", "9223372036854775807"),
  )
  tab = open_blank_tab()
  tab.store(:local, key, text)
  tab.visit("/")
  expect tab.is_visible(unreadable)
}

// In meters, and a little past each bound.
type Across = Int where -50 <= it <= 50
type Down = Int where 20 <= it <= 74
type Step = Int where -18 <= it <= 18

test "a ledge is read if it's within its bounds, and only then" (
  x: Across,
  y: Down,
  width: Step,
  descent: Step,
) {
  is_allowed = 3 <= width <= 16
    and descent.abs() <= width
    and -48 <= x
    and x + width <= 48
    and 22 <= min(y, y + descent)
    and max(y, y + descent) <= 72
  found = from_text(cliff_text(0, [ledge_text(x, y, x + width, y + descent)]), :free_play)
  expect (found is not none) == is_allowed
  if found is some(layout) {
    expect lies_at(layout.spans[0], (F64(x), F64(y)), (F64(x + width), F64(y + descent)))
  }
}

test "if the browser won't keep the cliff, the game goes on, and the page says so once" {
  set_time_limit(20m)
  tab = open_game()
  tab.set_storage_full(true)
  tap(tab, 0.0, 3.0)
  expect not tab.is_visible(not_kept)
  tap(tab, 0.0, 30.0)
  tap(tab, 0.0, 40.0)
  expect tab.is_visible("12 ledges left") and tab.is_visible(not_kept)
  expect tab.count(css(".toast")) == 1

  tab.click("Dismiss")
  tap(tab, 0.0, 50.0)
  wait(1s)
  expect tab.count(css(".toast")) == 0

  // Once there's room, the next change keeps all of it.
  tab.set_storage_full(false)
  tap(tab, 0.0, 60.0)
  reload(tab)
  expect tab.is_visible("10 ledges left")
}
