// Which presses count, on the page. test/mouse_buttons.mjs tries a mouse's other buttons.
import test_tabs { BrowserTab, css, wait }
import ./helpers/kept_cliffs { kept_in, lies_at }
import ./helpers/pictures { color_at, is_orange, watch }
import ./helpers/places { Place }
import ./helpers/tabs { desktop, drag, lit_buttons, open_game, point_at, tap }

with test_tabs

test "the right button mends, and leaves Shape on" {
  set_time_limit(20m)
  tab = open_game()
  tab.click("Example")
  point_at(tab, -16.5, 32.1)
  tab.right_click(css("canvas"))
  watch(tab, 200ms)
  expect tab.is_visible("5 ledges left") and lit_buttons(tab) == ["Shape"]
  expect not is_orange(color_at(tab, -21.0, 32.7)) and is_orange(color_at(tab, -27.5, 44.6))
}

test "on a phone, one finger lays a ledge where it's drawn, and a second doesn't disturb it" {
  set_time_limit(20m)
  tab = open_game(window: (390, 800), is_finger: true, wait_for: 0s)
  toolbar = tab.bounding_box(css(".toolbar"))
  expect toolbar.x >= 0.0 and toolbar.x + toolbar.width <= 390.0

  canvas = css("canvas")
  tab.finger_down(canvas, 150.0, 490.0)
  tab.finger_down(canvas, 270.0, 400.0, 2)
  tab.finger_up(2)
  tab.finger_move(canvas, 200.0, 490.0)
  tab.finger_up()
  watch(tab, 200ms)
  expect tab.is_visible("13 ledges left")
  expect tab.color_at(canvas, 185.0, 491.0).r > 150 and tab.color_at(canvas, 215.0, 491.0).r < 130
}

// ## How near is near

fn is_only_ledge(tab: BrowserTab, left: Place, right: Place) -> Bool {
  kept_in(tab).spans is [span] and lies_at(span, left, right)
}

test "a press takes a ledge's end within 2 m of it, or within a quarter of a short ledge" {
  set_time_limit(20m)
  tab = open_game(window: desktop)
  drag(tab, (0, 40), (10, 40))
  drag(tab, (1.875, 40), (1.875, 45))
  expect is_only_ledge(tab, (1.875, 45), (10, 40))
  tab.click("Undo")
  drag(tab, (2.125, 40), (2.125, 45))
  expect is_only_ledge(tab, (0, 45), (10, 45))

  drag(tab, (0, 60), (4, 60))
  drag(tab, (0.875, 60), (0.875, 62))
  expect lies_at(kept_in(tab).spans[1], (0.875, 62), (4, 60))
  tab.click("Undo")
  drag(tab, (1.125, 60), (1.125, 62))
  expect lies_at(kept_in(tab).spans[1], (0, 62), (4, 62))
}

test "a press on bare rock is a tap until it has moved 2 m across or down" {
  set_time_limit(20m)
  tab = open_game(window: desktop)
  drag(tab, (20, 50), (21.875, 51.875))
  expect is_only_ledge(tab, (15.5, 49.3), (24.5, 50.7))
  tab.click("Undo")
  drag(tab, (20, 50), (22.125, 50))
  expect is_only_ledge(tab, (20, 50), (23, 50))
  tab.click("Undo")
  tap(tab, 47, 71.5)
  expect is_only_ledge(tab, (42.5, 70.8), (48, 72))
}

test "the lip is chipped from 6 m over it down to the rock, and wherever a held press slides on it" {
  set_time_limit(20m)
  tab = open_game(window: desktop)
  tap(tab, 0, 10.875)
  wait(400ms)
  expect tab.stored_keys(:local) == [] and tab.count(css(".toast")) == 0
  for y in [11.125, 21.875] {
    tap(tab, 0, y)
    expect kept_in(tab).depths[13..16] == [2, 4, 2] and kept_in(tab).depths.sum() == 8
    tab.click("Undo")
  }

  point_at(tab, 0, 17)
  tab.pointer_down()
  wait(1s)
  point_at(tab, 0, 40)
  wait(1s)
  point_at(tab, 9, 17)
  wait(2s)
  tab.pointer_up()
  depths = kept_in(tab).depths
  expect depths[14] == 12 and depths[20] == 12 and depths.sum() == 48
  expect tab.is_visible("14 ledges left")
  tab.click("Undo")
  expect kept_in(tab).depths.sum() == 0
}
