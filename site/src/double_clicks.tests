import test_tabs { BrowserTab, css, wait }
import ./app { drag, tap }
import ./controls { desktop }
import ./keeping { kept_in, open_ready }
import ./panels { press }

with test_tabs

fn middle_of(tab: BrowserTab, target: Str) -> (F64, F64) {
  box = tab.bounding_box(target)
  (box.x + box.width / 2.0, box.y + box.height / 2.0)
}

fn entry(title: Str) -> Text { css(".challenges li button", showing: title) }

fn press_twice(tab: BrowserTab, target: Str, is_finger: Bool) {
  (x, y) = middle_of(tab, target)
  press(tab, x, y, is_finger)
  if is_finger { wait(200ms) }
  press(tab, x, y, is_finger)
  wait(400ms)
}

test "a double click or a double tap in a dialog doesn't shape the cliff behind it" {
  set_time_limit(20m)
  (window, is_finger) = each((desktop, false), ((390, 800), true))
  tab = open_ready(window: window, is_finger: is_finger)
  drag(tab, (-4.0, 30.0), (8.0, 33.0))
  laid = kept_in(tab)
  tab.click("Clear")
  press_twice(tab, "Give them up", is_finger)
  expect tab.is_visible("14 ledges left")
  tab.click("Undo")
  expect kept_in(tab) == laid

  tab.click("Challenges")
  press_twice(tab, entry("Far Corners"), is_finger)
  expect tab.is_visible("5 ledges left") and tab.is_disabled("Undo")
}

test "after a click in the list, a later press works, and so does one elsewhere at once" {
  set_time_limit(20m)
  tab = open_ready(window: desktop)
  tab.click("Challenges")
  (x, y) = middle_of(tab, entry("Far Corners"))
  press(tab, x, y, false)
  wait(1s)
  press(tab, x, y, false)
  expect tab.is_visible("4 ledges left")

  controls.choose(tab, "Drought")
  tap(tab, 40.0, 70.0)
  expect tab.is_visible("5 ledges left")
}
