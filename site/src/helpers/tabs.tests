// Opens the page in a test's tab, plays it and reads it. Places are in the world's meters, unless
// they're a Pixel.
import test_tabs { BrowserTab, css, open_blank_tab, wait }
import ../challenges { Challenge }
import ./places { Place }
import ./solutions { solution }

pub type WindowSize = (Int, Int)

// From the window's top left corner.
pub type Pixel = (F64, F64)

// A meter is five pixels in the usual window, and eight on the desktop.
const usual_window: WindowSize = (960, 525)
pub const desktop: WindowSize = (1260, 840)

// Drawing is slow in a test, so it's off unless it's asked for, and there are only ten frames a
// second. The first two have passed when this returns, unless `wait_for` is less.
pub fn open_game(
  window: WindowSize = usual_window,
  is_finger: Bool = false,
  is_drawn: Bool = false,
  wait_for: Duration = 200ms,
) -> BrowserTab {
  tab = open_blank_tab()
  tab.add_gpu()
  if is_finger { tab.add_touch_screen() }
  tab.resize(window.0, window.1)
  tab.set_frame_rate(10)
  tab.visit("/")
  tab.set_gpu_drawing(is_drawn)
  wait(wait_for)
  tab
}

pub fn reload(tab: BrowserTab) {
  tab.reload()
  tab.set_gpu_drawing(false)
  wait(200ms)
}

// ## Where things are

pub fn window_of(tab: BrowserTab) -> WindowSize {
  canvas = tab.bounding_box(css("canvas"))
  (canvas.width.to_int_clamped(1, 9999), canvas.height.to_int_clamped(1, 9999))
}

// It's worked out apart from camera.stet, so that one slip can't move both.
pub fn pixel_of(window: WindowSize, x: F64, y: F64) -> Pixel {
  (width, height) = (F64(window.0), F64(window.1))
  meter = min(height / 105.0, width / 108.0)
  (width / 2.0 + x * meter, (height - 105.0 * meter) * 0.6 + (y + 2.0) * meter)
}

pub fn middle_of(tab: BrowserTab, target: Str) -> Pixel {
  box = tab.bounding_box(target)
  (box.x + box.width / 2.0, box.y + box.height / 2.0)
}

// ## Playing

pub fn point_at(tab: BrowserTab, x: F64, y: F64) {
  pixel = pixel_of(window_of(tab), x, y)
  tab.point_at(css("canvas"), pixel.0, pixel.1)
}

pub fn tap(tab: BrowserTab, x: F64, y: F64) {
  point_at(tab, x, y)
  tab.pointer_down()
  tab.pointer_up()
}

// Holds the pointer down for a second, and then drags it.
pub fn drag(tab: BrowserTab, from: Place, to: Place) {
  tab.set_gpu_drawing(false)
  point_at(tab, from.0, from.1)
  tab.pointer_down()
  wait(1s)
  point_at(tab, to.0, to.1)
  tab.pointer_up()
}

pub fn hold(tab: BrowserTab, x: F64, y: F64) { drag(tab, (x, y), (x, y)) }

// Presses whatever is there, whether it's the cliff, a button or a dialog.
pub fn tap_pixel(tab: BrowserTab, pixel: Pixel, is_finger: Bool = false) {
  // While a dialog is open, places have to be measured from it.
  origin = if tab.count(css("dialog")) > 0 { css("dialog") } else { css("html") }
  corner = tab.bounding_box(origin)
  (x, y) = (pixel.0 - corner.x, pixel.1 - corner.y)
  if is_finger {
    tab.finger_down(origin, x, y)
    tab.finger_up()
  } else {
    tab.point_at(origin, x, y)
    tab.pointer_down()
    tab.pointer_up()
  }
}

pub fn choose(tab: BrowserTab, title: Str) {
  tab.click("Challenges")
  tab.click(css(".challenges strong", text: title))
}

pub fn build_solution(tab: BrowserTab, challenge: Challenge) {
  design = solution(challenge)
  for x in design.notches { hold(tab, x, 17.0) }
  for (from, to) in design.strokes { drag(tab, from, to) }
}

// ## Reading the panels

// The toolbar's buttons that are on.
pub fn lit_buttons(tab: BrowserTab) -> List<Text> { tab.texts(css("[aria-pressed=true]")) }

// As in ["0 of 7 in bloom", "14 ledges left"].
pub fn counts_on(tab: BrowserTab) -> List<Text> { tab.texts(css(".score span")) }

// Falling, Vapor, Delivered and River, in deciliters.
pub fn figures_on(tab: BrowserTab) -> List<Int> {
  tab.texts(css("dd")).filter_map(text => text.replace(".", "").replace(" L", "").to_int())
}
