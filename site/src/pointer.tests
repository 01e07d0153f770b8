// Which presses count, on the page. test/mouse_buttons.mjs tries a mouse's other buttons.
import test_tabs { css }
import ./helpers/pictures { color_at, is_orange, watch }
import ./helpers/tabs { open_game, point_at }

with test_tabs

test "the right button mends, and leaves Shape on" {
  set_time_limit(20m)
  tab = open_game()
  tab.click("Example")
  point_at(tab, -16.5, 32.1)
  tab.right_click(css("canvas"))
  watch(tab, 200ms)
  expect tab.is_visible("5 ledges left") and tab.texts(css("[aria-pressed=true]")) == ["Shape"]
  expect not is_orange(color_at(tab, -21.0, 32.7)) and is_orange(color_at(tab, -27.5, 44.6))
}

test "on a phone, one finger lays a ledge where it's drawn, and a second doesn't disturb it" {
  set_time_limit(20m)
  tab = open_game(window: (390, 800), is_finger: true, wait_for: 0s)
  toolbar = tab.bounding_box(css(".toolbar"))
  expect toolbar.x >= 0.0 and toolbar.x + toolbar.width <= 390.0

  canvas = css("canvas")
  tab.finger_down(canvas, 150.0, 490.0)
  tab.finger_down(canvas, 270.0, 400.0, 2)
  tab.finger_up(2)
  tab.finger_move(canvas, 200.0, 490.0)
  tab.finger_up()
  watch(tab, 200ms)
  expect tab.is_visible("13 ledges left")
  expect tab.color_at(canvas, 185.0, 491.0).r > 150 and tab.color_at(canvas, 215.0, 491.0).r < 130
}
