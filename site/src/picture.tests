// What the page draws. Most of these read fixed places in the page's one seeded world.
import test_tabs { BrowserTab, css, wait }
import ./helpers/pictures {
  color_around, color_at, is_blue, is_green, is_orange, is_yellow, row_has, watch,
}
import ./helpers/places { at_meters }
import ./helpers/tabs { WindowSize, choose, drag, figures_on, hold, open_game, pixel_of, point_at }
import ./helpers/worlds { run_for }
import ./report { Balance }
import ./span { Point }
import ./world { World }

with test_tabs

test "the first screen shows a cliff in the desert" {
  set_time_limit(20m)
  tab = open_game(is_drawn: true)
  expect is_blue(color_at(tab, -70.0, 5.0))
  expect is_orange(color_at(tab, 45.0, 30.0))
  expect color_at(tab, 0.0, 60.0).r < 110
  expect is_orange(color_at(tab, -70.0, 95.0)) and is_green(color_at(tab, -76.0, 95.0))
  expect tab.has_text(css(".advice"), "chip a notch") and tab.is_visible("0 of 7 in bloom")
}

test "the river falls as a veil, which vanishes into a rainbow" {
  set_time_limit(20m)
  tab = open_game(is_drawn: true)
  (high, low) = (color_around(tab, 5.0, 27.0), color_around(tab, 5.0, 70.0))
  watch(tab, 6s)
  expect is_blue(color_at(tab, 0.0, 15.6))
  expect color_around(tab, 5.0, 27.0).b > high.b + 30
  expect color_around(tab, 5.0, 70.0).b < low.b + 8

  // The breeze carries mist past the veil's right edge.
  expect color_at(tab, 25.0, 30.0).b > 100

  // A rainbow hangs in the mist with red on the outside, and stops where the mist does.
  (outer, middle, inner) =
    (color_around(tab, 6.0, 40.0), color_around(tab, 6.0, 42.0), color_around(tab, 6.0, 44.0))
  expect outer.r > outer.b + 20 and middle.g > middle.r + 20 and inner.b > inner.g + 20
  for k in 0..9 { expect color_at(tab, -24.0 - F64(k), 70.0).g < 90 }
}

test "a notch makes a stream, which a ledge carries aside" {
  set_time_limit(20m)
  tab = open_game(is_drawn: true)
  hold(tab, 6.0, 17.0)
  drag(tab, (2.0, 30.0), (18.0, 34.0))
  watch(tab, 6s)
  expect color_at(tab, 6.0, 19.0).b > 170 and color_at(tab, -6.0, 19.0).b < 130
  expect color_at(tab, 6.0, 25.0).b > 170 and color_at(tab, 6.0, 40.0).b < 130
  expect is_orange(color_at(tab, 12.0, 32.8)) and color_at(tab, 12.0, 32.2).b > 170

  // The ledge outlasts the GPU.
  tab.lose_gpu(missing_for: 1s)
  wait(2500ms)
  expect is_orange(color_at(tab, 12.0, 32.8)) and is_orange(color_at(tab, 45.0, 30.0))
}

test "two ledges that meet carry the stream to the far end, and none falls from the joint" {
  set_time_limit(20m)
  tab = open_game(is_drawn: true)
  hold(tab, 0.0, 17.0)
  drag(tab, (-4.0, 30.0), (8.0, 33.0))
  drag(tab, (22.0, 36.4), (8.0, 32.8))
  watch(tab, 8s)
  expect row_has(tab, 23.0, 40.0, color => color.b > 170)
  expect not row_has(tab, 9.0, 40.0, color => color.b > 130)
}

test "the garden under a stream turns green, and the others stay dry" {
  set_time_limit(20m)
  tab = open_game(is_drawn: true)
  expect not row_has(tab, 15.0, 79.5, is_yellow)
  hold(tab, 15.0, 17.0)
  watch(tab, 25s)
  expect row_has(tab, 15.0, 79.5, is_yellow)
  expect row_has(tab, 15.0, 82.4, is_green) and is_green(color_around(tab, 15.0, 90.0))
  expect not row_has(tab, -15.0, 82.4, is_green) and is_orange(color_around(tab, -15.0, 90.0))
  expect is_orange(color_at(tab, -30.0, 82.3)) and color_at(tab, -30.0, 87.5).r < 60

  expect tab.is_visible("1 of 7 in bloom") and tab.texts(css(".blooming")) == ["Sunflowers"]
  expect tab.attribute(css(".blooming [role=meter]"), "aria-valuenow") == "100"
  signpost = tab.bounding_box(css(".blooming"))
  expect (signpost.x + signpost.width / 2.0 - 555.0).abs() < 1.0 and 452.0 < signpost.y < 462.0

  // About 26 seconds have passed, at 1.2 liters a second.
  expect tab.texts(css("dt")) == ["Falling", "Vapor", "Delivered", "River"]
  [falling, vapor, delivered, river] = figures_on(tab) else panic("a figure is missing")
  expect falling + vapor + delivered == river and 305 < river < 320
  expect 0 < falling < delivered < vapor
}

// For each meter down the stream, how far red is above blue at its reddest.
fn reddest(tab: BrowserTab, from: Int, to: Int) -> List<Int> {
  List.filled_by(to - from, row => {
    colors = List.filled_by(31, k => color_at(tab, F64(k) / 5.0 - 3.0, F64(from + row)))
    colors.map(color => color.r - color.b).max() else panic("the row is empty")
  })
}

test "Air charts the damp corridor, and reddens the drops that are about to break" {
  set_time_limit(20m)
  tab = open_game(is_drawn: true)
  hold(tab, 0.0, 17.0)
  tab.click("Air")
  watch(tab, 7s)
  expect tab.has_text(css(".advice"), "Blue air is damp")
  expect row_has(tab, 2.0, 56.0, color => color.b > 110 and color.r < 70)
  expect color_at(tab, -25.0, 56.0).b < 50

  // Which drops are in any one row is luck, so this looks at a band of them.
  (near_limit, just_poured) = (reddest(tab, 30, 40), reddest(tab, 20, 23))
  expect near_limit.count(redness => redness > 50) >= 7 and near_limit.any(redness => redness > 100)
  expect just_poured.all(redness => redness < 0)
}

test "the chart runs from the lip to the gardens, and leaves the sand in front of them dry" {
  set_time_limit(20m)
  window = each((1260, 840), (390, 800))
  tab = open_game(window: window)
  point_at(tab, 0.0, 17.0)
  tab.pointer_down()
  wait(25s)
  tab.pointer_up()
  tab.click("Air")
  watch(tab, 0s)
  for y in 24..=80 by 8 { expect is_blue(color_at(tab, 3.0, F64(y))) }

  signposts = tab.bounding_box(css(".signposts")).y.to_int_clamped(0, window.1)
  for y in signposts..window.1 by 20 {
    for x in -12..=12 {
      sand = tab.color_at(css("canvas"), pixel_of(window, F64(x), 0.0).0, F64(y))
      expect sand.b < sand.r
    }
  }
}

test "the example brings moss, doves and butterflies, and then lamps and fireflies" {
  set_time_limit(20m)
  tab = open_game(is_drawn: true)
  tab.click("Example")
  tab.set_gpu_drawing(false)
  var has_cheered = false
  for _ in 0..20 {
    wait(2s)
    if tab.is_visible("All seven gardens are in bloom.") { has_cheered = true }
    expect has_cheered == tab.is_visible("7 of 7 in bloom")
  }

  watch(tab, 64s)
  expect has_cheered and tab.has_text(css(".advice"), "The whole oasis is in bloom")
  expect row_has(tab, -35.0, 63.0, is_green)
  expect row_has(tab, 62.0, 22.4, dove => dove.r > 225 and dove.g > 195)
  expect is_blue(color_at(tab, 34.6, 62.6))
  expect color_at(tab, 0.0, 88.0).r < 80

  watch(tab, 21s)
  expect color_around(tab, 70.0, 5.0).r < 60
  expect color_at(tab, 0.0, 88.0).r > 220
  expect row_has(tab, 52.0, 62.6, firefly => firefly.g > 200 and firefly.g > firefly.b + 40)
}

// At noon, and under the midnight moon, a bow would be centered at (0, 86.7). This counts the
// places along it, out of 60, that are redder in its outer band and greener in its middle.
fn places_in_bow(tab: BrowserTab) -> Int {
  List.filled_by(60, k => F64(k - 30) / 40.0).count(angle => {
    outer = color_at(tab, 37.8 * angle.sin(), 86.7 - 37.8 * angle.cos())
    middle = color_at(tab, 36.0 * angle.sin(), 86.7 - 36.0 * angle.cos())
    outer.r - middle.r + middle.g - outer.g > 15
  })
}

test "with the example running, there's a rainbow at noon and none at midnight" {
  set_time_limit(20m)
  tab = open_game()
  tab.click("Example")
  watch(tab, 39600ms)
  expect places_in_bow(tab) > 20

  // A ledge or a tuft of moss passes for it in a few places.
  watch(tab, 99800ms)
  expect places_in_bow(tab) < 6
}

test "the picture shows the gale, the low river and the hard lip, each only in its challenge" {
  set_time_limit(20m)
  tab = open_game()
  for title in ["Gale", "Drought", "Hard Rock", "Free play"] {
    tab.set_gpu_drawing(false)
    choose(tab, title)
    watch(tab, 0s)

    // Sand streaks across the clear sky, the river is narrow, and the lip's ends are slate.
    sky = List.filled_by(200, k => color_at(tab, 50.0 + F64(k % 4) * 8.0, F64(k / 4) / 5.0 - 1.0))
    steps = List.filled_by(192, k => sky[k + 8].r - sky[k].r)
    expect steps.any(step => step > 40) == (title == "Gale")
    river = List.filled_by(120, k => color_at(tab, F64(k) / 5.0 - 12.0, 14.8)).count(is_blue)
    expect if title == "Drought" { 10 < river < 32 } else { river > 40 }
    lip_end = color_at(tab, 27.7, 18.5)
    expect (lip_end.b > lip_end.r) == (title == "Hard Rock")
  }
}

// ## The picture against another world
// These tests know no pixel beforehand. They make the same moves in a world with another seed, and
// ask it where the water should be.

// Places are in meters. The river runs for `idle_seconds` first, which changes its luck and the
// wind.
data Game { window: WindowSize, idle_seconds: Int, notch: Int, strokes: List<(Int, Int, Int, Int)> }

const games: List<Game> = [
  Game { window: (800, 500), idle_seconds: 1, notch: -12, strokes: [(-8, 30, -23, 33)] },
  Game {
    window: (390, 800),
    idle_seconds: 4,
    notch: 9,
    strokes: [(5, 28, 19, 31), (24, 44, 10, 48)],
  },
  Game { window: (1100, 420), idle_seconds: 9, notch: 0, strokes: [(-7, 34, 7, 34)] },
]

// Holds the pointer down for a second in both worlds, and then drags it.
fn drag_both(tab: BrowserTab, edit twin: World, stroke: (Int, Int, Int, Int)) {
  (x, y, to_x, to_y) = (F64(stroke.0), F64(stroke.1), F64(stroke.2), F64(stroke.3))
  drag(tab, (x, y), (to_x, to_y))

  twin.apply(:press(at_meters(x, y), :shape))
  run_for(edit twin, 1)
  twin.apply(:point(at_meters(to_x, to_y)))
  twin.apply(:release)
}

// The microliters that are falling within this many millimeters of a place, across and down.
fn water_near(twin: World, at: Point, across: Int, down: Int) -> Int {
  twin.waterfall.drops
    .filter(drop => (drop.x - at.x).abs() <= across and (drop.y - at.y).abs() <= down)
    .sum(drop => drop.volume)
}

// It's the lesser of what's just above and just below, so that a stream's two ends don't count.
fn stream_through(twin: World, at: Point) -> Int {
  (above, below) = (Point { ..at, y: at.y - 750 }, Point { ..at, y: at.y + 750 })
  min(water_near(twin, above, 600, 750), water_near(twin, below, 600, 750))
}

test "the page shows what a world with another seed does, in windows of several shapes" {
  set_time_limit(20m)
  game = each(games)
  tab = open_game(window: game.window, is_drawn: true)
  places = List.filled_by(19 * 7, k => (k % 19 * 4 - 36, 26 + k / 19 * 7))
  bare = places.map(((x, y)) => color_at(tab, F64(x), F64(y)))

  var twin = World(2027)
  tab.set_gpu_drawing(false)
  wait(1s * game.idle_seconds)
  run_for(edit twin, game.idle_seconds)
  drag_both(tab, edit twin, (game.notch, 17, game.notch, 17))
  for stroke in game.strokes { drag_both(tab, edit twin, stroke) }
  watch(tab, 9800ms)
  run_for(edit twin, 10)

  // At each height, the thickest stream is pale, where the rock behind it is dark.
  var wet_rows = 0
  for y in 24..=72 by 6 {
    across = List.filled_by(145, k => Point { x: k * 500 - 36_000, y: y * 1000 })
    thickest = across.max_by(at => stream_through(twin, at)) else panic("the row is empty")
    if stream_through(twin, thickest) < 15_000 { continue }
    color = color_at(tab, F64(thickest.x) / 1000.0, F64(y))
    expect color.g > 140 and color.b > 140
    wet_rows += 1
  }

  expect wet_rows >= 7

  // Far from any water there's no spray, mist or rainbow, so nothing there has grown paler.
  var dry_places = 0
  for index, (x, y) in places {
    if water_near(twin, at_meters(F64(x), F64(y)), 14_000, 14_000) > 5000 { continue }
    color = color_at(tab, F64(x), F64(y))
    expect color.g < bare[index].g + 20 and color.b < bare[index].b + 20
    dry_places += 1
  }

  expect dry_places >= 30

  // Each ledge is pale stone from end to end.
  for ledge in twin.waterfall.ledges {
    for tenth in [1, 5, 9] {
      x = ledge.span.left.x + ledge.span.width() * tenth / 10
      stone = color_at(tab, F64(x) / 1000.0, F64(ledge.span.y_at(x) + 350) / 1000.0)
      expect stone.r > 150 and stone.r > stone.b + 20
    }
  }

  balance = Balance(twin.waterfall)
  figures = figures_on(tab)
  for index, figure in [balance.falling, balance.vapor, balance.delivered, balance.supplied] {
    expect (figures[index] - figure).abs() <= 5
  }
}
