// Looks at what the page has drawn. Places are in the world's meters.
import test_tabs { BrowserTab, TestColor, css, wait }
import ./tabs { pixel_of, window_of }

// Drawing is slow in a test, so only the last frames are drawn.
pub fn watch(tab: BrowserTab, time: Duration) {
  tab.set_gpu_drawing(false)
  wait(time)
  tab.set_gpu_drawing(true)
  wait(200ms)
}

pub fn color_at(tab: BrowserTab, x: F64, y: F64) -> TestColor {
  pixel = pixel_of(window_of(tab), x, y)
  tab.color_at(css("canvas"), pixel.0, pixel.1)
}

// The mean color of a patch four meters wide, for things that are made of specks.
pub fn color_around(tab: BrowserTab, x: F64, y: F64) -> TestColor {
  colors = List.filled_by(16, k => color_at(tab, x + F64(k) / 4.0 - 2.0, y + F64(k % 3 - 1)))
  TestColor {
    r: colors.sum(c => c.r) / 16,
    g: colors.sum(c => c.g) / 16,
    b: colors.sum(c => c.b) / 16,
  }
}

// Whether any pixel in a row that's ten meters wide has such a color.
pub fn row_has(tab: BrowserTab, x: F64, y: F64, is_wanted: fn(TestColor) -> Bool) -> Bool {
  for k in -25..25 {
    if is_wanted(color_at(tab, x + F64(k) / 5.0, y)) { return true }
  }

  false
}

pub fn is_green(color: TestColor) -> Bool { color.g > color.r + 10 and color.g > color.b + 10 }

pub fn is_yellow(color: TestColor) -> Bool { color.g > 190 and color.r > color.b + 110 }

pub fn is_blue(color: TestColor) -> Bool { color.b > color.r + 30 }

pub fn is_orange(color: TestColor) -> Bool { color.r > color.g + 20 and color.g > color.b + 10 }
