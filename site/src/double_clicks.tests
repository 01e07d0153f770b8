import test_tabs { BrowserTab, css, wait }
import ./app { drag, tap }
import ./controls { desktop }
import ./keeping { kept_in, open_ready }
import ./panels { press }

with test_tabs

fn middle_of(tab: BrowserTab, target: Str) -> (F64, F64) {
  box = tab.bounding_box(target)
  (box.x + box.width / 2.0, box.y + box.height / 2.0)
}

fn entry(title: Str) -> Text { css(".challenges li button", showing: title) }

fn press_twice(tab: BrowserTab, target: Str, is_finger: Bool) {
  (x, y) = middle_of(tab, target)
  press(tab, x, y, is_finger)
  if is_finger { wait(200ms) }
  press(tab, x, y, is_finger)
  wait(400ms)
}

test "a double click or a double tap in a dialog doesn't shape the cliff behind it" {
  set_time_limit(20m)
  (window, is_finger) = each((desktop, false), ((390, 800), true))
  tab = open_ready(window: window, is_finger: is_finger)
  drag(tab, (-4.0, 30.0), (8.0, 33.0))
  laid = kept_in(tab)
  tab.click("Clear")
  press_twice(tab, "Give them up", is_finger)
  expect tab.is_visible("14 ledges left")
  tab.click("Undo")
  expect kept_in(tab) == laid

  tab.click("Challenges")
  press_twice(tab, entry("Far Corners"), is_finger)
  expect tab.is_visible("5 ledges left") and tab.is_disabled("Undo")
}

test "after a click in the list, a later press works, and so does one elsewhere at once" {
  set_time_limit(20m)
  tab = open_ready(window: desktop)
  tab.click("Challenges")
  (x, y) = middle_of(tab, entry("Far Corners"))
  press(tab, x, y, false)
  wait(1s)
  press(tab, x, y, false)
  expect tab.is_visible("4 ledges left")

  controls.choose(tab, "Drought")
  tap(tab, 40.0, 70.0)
  expect tab.is_visible("5 ledges left")
}

// ## Every way to close a dialog

// In this window, each of the places below is over rock that can bear a ledge.
const tall = (1260, 1050)

type Closer = accept | cancel | entry | close | outside

// Opens its dialog, and returns where to press.
fn Closer.open(self, tab: BrowserTab) -> (F64, F64) {
  // The question is only asked if there's work to lose.
  tap(tab, 0.0, 17.0)
  tab.press(if self is :accept | :cancel { "c" } else { "h" })
  match self {
    :accept => middle_of(tab, "Give them up")
    :cancel => middle_of(tab, "Cancel")
    :entry => middle_of(tab, entry("Free play"))
    :close => middle_of(tab, "Close")
    :outside => app.pixel_of(tall, -40.0, 30.0)
  }
}

fn hold_and_drag(tab: BrowserTab, x: F64, y: F64, is_finger: Bool) {
  if is_finger {
    tab.finger_down(css("canvas"), x, y)
    wait(600ms)
    tab.finger_move(css("canvas"), x + 80.0, y)
    tab.finger_up()
  } else {
    tab.point_at(css("canvas"), x, y)
    tab.pointer_down()
    wait(600ms)
    tab.point_at(css("canvas"), x + 80.0, y)
    tab.pointer_up()
  }
}

test "the press after one that closes a dialog does nothing, if and only if it's soon and near" {
  set_time_limit(20m)
  is_finger = each(false, true)
  tab = open_ready(window: tall, is_finger: is_finger)
  for closer in Closer.all {
    for (across, down, pause) in [(12.0, 15.0, 490ms), (-15.0, 15.0, 0ms), (0.0, 0.0, 510ms)] {
      (x, y) = closer.open(tab)
      press(tab, x, y, is_finger)
      expect tab.count(css("dialog")) == 0
      wait(pause)
      hold_and_drag(tab, x + across, y + down, is_finger)

      is_ignored = pause <= 500ms and across * across + down * down <= 20.0 * 20.0
      expect tab.is_visible(if is_ignored { "14 ledges left" } else { "13 ledges left" })
      if not is_ignored { tab.press("z") }
    }
  }
}

test "that press doesn't reach the toolbar either, and the one after it works" {
  set_time_limit(20m)
  is_finger = each(false, true)
  tab = open_ready(window: tall, is_finger: is_finger)
  (x, y) = middle_of(tab, "Example")
  tab.press("h")
  for _ in 0..2 { press(tab, x, y, is_finger) }
  expect tab.is_visible("14 ledges left") and tab.count(css("dialog")) == 0

  // Stet itself drops a finger's further taps on a button for half a second.
  if is_finger { wait(600ms) }
  press(tab, x, y, is_finger)
  expect tab.is_visible("4 ledges left")

  rock = Closer.outside.open(tab)
  for left in [4, 4, 3] {
    press(tab, rock.0, rock.1, is_finger)
    expect tab.is_visible("{left} ledges left")
  }
}

test "a press works at once if a key closed the dialog, or the last click closed none" {
  set_time_limit(20m)
  tab = open_ready(window: tall)
  for count, key in ["escape", "enter"] {
    tab.press("h")
    (x, y) = middle_of(tab, css(".challenges > p"))
    press(tab, x + F64(count) * 150.0, y, false)
    tab.press_in("Close", key)
    press(tab, x + F64(count) * 150.0, y, false)
    expect tab.is_visible("{13 - count} ledges left")
  }

  // The first click just misses the entry.
  tab.press("h")
  gale = tab.bounding_box(entry("Gale"))
  for x in [gale.x - 5.0, gale.x + 5.0] { press(tab, x, gale.y + 20.0, false) }
  expect tab.is_visible("4 ledges left")
}
