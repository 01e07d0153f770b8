import test_tabs { BrowserTab, css, wait }
import ./helpers/kept_cliffs { kept_in }
import ./helpers/tabs {
  Pixel, choose, desktop, drag, middle_of, open_game, pixel_of, tap, tap_pixel,
}

with test_tabs

// ## The order of events

const spot = Mark { x: 100.0, y: 100.0, time_ms: 0.0 }
const closing_click: List<Input> = [:press(spot), :release(spot), :click, :dialog_closed]

// Whether a press in the same spot is ignored, if these come between it and the closing click.
fn is_ignored_after(between: List<Input>) -> Bool {
  var reached = Stage.idle
  for input in closing_click + between { reached = reached.after(input) }
  reached.after(:press(spot)) == :ignoring_press
}

// A key or another finger's release changes nothing, unless the key closes another dialog. Only one
// press is ignored, whether or not it ends in a click.
test is_ignored_after {
  []                                     => true
  [:key]                                 => true
  [:release(Mark { ..spot, x: 300.0 })]  => true
  [:key, :dialog_closed]                 => false
  [:press(spot), :release(spot)]         => false
  [:press(spot), :release(spot), :click] => false
}

// ## On the page

fn entry(title: Str) -> Text { css(".challenges li button", showing: title) }

fn tap_twice(tab: BrowserTab, target: Str, is_finger: Bool) {
  middle = middle_of(tab, target)
  tap_pixel(tab, middle, is_finger: is_finger)
  if is_finger { wait(200ms) }
  tap_pixel(tab, middle, is_finger: is_finger)
  wait(400ms)
}

test "a double click or a double tap in a dialog doesn't shape the cliff behind it" {
  set_time_limit(20m)
  (window, is_finger) = each((desktop, false), ((390, 800), true))
  tab = open_game(window: window, is_finger: is_finger)
  drag(tab, (-4.0, 30.0), (8.0, 33.0))
  laid = kept_in(tab)
  tab.click("Clear")
  tap_twice(tab, "Give them up", is_finger)
  expect tab.is_visible("14 ledges left")
  tab.click("Undo")
  expect kept_in(tab) == laid

  tab.click("Challenges")
  tap_twice(tab, entry("Far Corners"), is_finger)
  expect tab.is_visible("5 ledges left") and tab.is_disabled("Undo")
}

test "after a click in the list, a later press works, and so does one elsewhere at once" {
  set_time_limit(20m)
  tab = open_game(window: desktop)
  tab.click("Challenges")
  middle = middle_of(tab, entry("Far Corners"))
  tap_pixel(tab, middle)
  wait(1s)
  tap_pixel(tab, middle)
  expect tab.is_visible("4 ledges left")

  choose(tab, "Drought")
  tap(tab, 40.0, 70.0)
  expect tab.is_visible("5 ledges left")
}

// ## Every way to close a dialog

// In this window, each of the places below is over rock that can bear a ledge.
const tall = (1260, 1050)

type Closer = accept | cancel | entry | close | outside

// Opens its dialog, and returns where to press.
fn Closer.open(self, tab: BrowserTab) -> Pixel {
  // The question is only asked if there's work to lose.
  tap(tab, 0.0, 17.0)
  tab.press(if self is :accept | :cancel { "c" } else { "h" })
  match self {
    :accept => middle_of(tab, "Give them up")
    :cancel => middle_of(tab, "Cancel")
    :entry => middle_of(tab, entry("Free play"))
    :close => middle_of(tab, "Close")
    :outside => pixel_of(tall, -40.0, 30.0)
  }
}

fn hold_and_drag(tab: BrowserTab, x: F64, y: F64, is_finger: Bool) {
  if is_finger {
    tab.finger_down(css("canvas"), x, y)
    wait(600ms)
    tab.finger_move(css("canvas"), x + 80.0, y)
    tab.finger_up()
  } else {
    tab.point_at(css("canvas"), x, y)
    tab.pointer_down()
    wait(600ms)
    tab.point_at(css("canvas"), x + 80.0, y)
    tab.pointer_up()
  }
}

test "the press after one that closes a dialog does nothing, if and only if it's soon and near" {
  set_time_limit(20m)
  is_finger = each(false, true)
  tab = open_game(window: tall, is_finger: is_finger)
  for closer in Closer.all {
    for (across, down, pause) in [(12.0, 15.0, 490ms), (-15.0, 15.0, 0ms), (0.0, 0.0, 510ms)] {
      (x, y) = closer.open(tab)
      tap_pixel(tab, (x, y), is_finger: is_finger)
      expect tab.count(css("dialog")) == 0
      wait(pause)
      hold_and_drag(tab, x + across, y + down, is_finger)

      is_ignored = pause <= 500ms and across * across + down * down <= 20.0 * 20.0
      expect tab.is_visible(if is_ignored { "14 ledges left" } else { "13 ledges left" })
      if not is_ignored { tab.press("z") }
    }
  }
}

test "that press doesn't reach the toolbar either, and the one after it works" {
  set_time_limit(20m)
  is_finger = each(false, true)
  tab = open_game(window: tall, is_finger: is_finger)
  example = middle_of(tab, "Example")
  tab.press("h")
  for _ in 0..2 { tap_pixel(tab, example, is_finger: is_finger) }
  expect tab.is_visible("14 ledges left") and tab.count(css("dialog")) == 0

  // Stet itself drops a finger's further taps on a button for half a second.
  if is_finger { wait(600ms) }
  tap_pixel(tab, example, is_finger: is_finger)
  expect tab.is_visible("4 ledges left")

  rock = Closer.outside.open(tab)
  for left in [4, 4, 3] {
    tap_pixel(tab, rock, is_finger: is_finger)
    expect tab.is_visible("{left} ledges left")
  }
}

test "a press works at once if a key closed the dialog, or the last click closed none" {
  set_time_limit(20m)
  tab = open_game(window: tall)
  for count, key in ["escape", "enter"] {
    tab.press("h")
    (x, y) = middle_of(tab, css(".challenges > p"))
    tap_pixel(tab, (x + F64(count) * 150.0, y))
    tab.press_in("Close", key)
    tap_pixel(tab, (x + F64(count) * 150.0, y))
    expect tab.is_visible("{13 - count} ledges left")
  }

  // The first click just misses the entry.
  tab.press("h")
  gale = tab.bounding_box(entry("Gale"))
  for x in [gale.x - 5.0, gale.x + 5.0] { tap_pixel(tab, (x, gale.y + 20.0)) }
  expect tab.is_visible("4 ledges left")
}
