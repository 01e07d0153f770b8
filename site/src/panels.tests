import random
import test_tabs { BoundingBox, BrowserTab, becomes_true, css, wait }
import ./challenges { Challenge }
import ./ground { Garden }
import ./helpers/tabs {
  WindowSize, build_solution, choose, counts_on, lit_buttons, middle_of, open_game, pixel_of,
  reload, tap, tap_pixel,
}
import ./span { Point }
import ./world { World }

with test_tabs

// Where the rectangle between two corners is in the window.
fn box_between(window: WindowSize, a: Point, b: Point) -> BoundingBox {
  from = pixel_of(window, F64(min(a.x, b.x)) / 1000.0, F64(min(a.y, b.y)) / 1000.0)
  to = pixel_of(window, F64(max(a.x, b.x)) / 1000.0, F64(max(a.y, b.y)) / 1000.0)
  BoundingBox { x: from.0, y: from.1, width: to.0 - from.0, height: to.1 - from.1 }
}

fn is_inside(inner: BoundingBox, outer: BoundingBox) -> Bool {
  outer.x <= inner.x
    and inner.x + inner.width <= outer.x + outer.width
    and outer.y <= inner.y
    and inner.y + inner.height <= outer.y + outer.height
}

fn whole(window: WindowSize) -> BoundingBox {
  BoundingBox { x: 0.0, y: 0.0, width: F64(window.0), height: F64(window.1) }
}

// The trees are up to 15 m tall, and overhang their terraces by up to 3 m.
fn gardens_in(window: WindowSize) -> List<BoundingBox> {
  Garden.all.map(
    garden => box_between(
      window,
      Point { x: garden.x - 9500, y: garden.soil_level - 15_000 },
      Point { x: garden.x + 9500, y: 88_500 },
    )
  )
}

fn expect_clear_of(tab: BrowserTab, window: WindowSize, panel: Str, things: [BoundingBox]) {
  box = tab.bounding_box(panel)
  expect is_inside(box, whole(window))
  expect things.filter(thing => thing.overlaps(box)) == []
}

test "on a small phone on its side, all of the example can be seen" {
  set_time_limit(20m)
  var twin = World(1)
  twin.apply(:build(:example))
  tab = open_game()
  tab.click("Example")
  wait(300ms)
  for window in [(568, 320), (640, 280), (667, 331)] {
    tab.resize(window.0, window.1)
    notches = [-15_000, 16_500].map(x => {
      box_between(window, Point { x: x - 2250, y: 17_000 }, Point { x: x + 2250, y: 19_400 })
    })

    ledges = twin.waterfall.ledges.map(it => box_between(window, it.span.left, it.span.right))
    signposts = tab.bounding_boxes(css(".signposts li"))
    expect signposts.size == 7 and signposts.all(signpost => is_inside(signpost, whole(window)))
    for is_air_on in [true, false] {
      tab.click("Air")
      expect tab.attribute("Air", "aria-pressed") == "{is_air_on}"
      for panel in [css(".journal"), css(".toolbar")] {
        expect_clear_of(tab, window, panel, notches + ledges + signposts + gardens_in(window))
      }

      expect is_inside(tab.bounding_box(css("span", text: "4 ledges left")), whole(window))
    }
  }
}

// The corners of the range, the middles of its edges, and windows that are drawn from within it.
fn small_windows() -> List<WindowSize> {
  var rng = random.new(14)
  [568, 750, 932].flat_map(width => [280, 355, 430].map(height => (width, height)))
    + List.filled_by(24, _ => (568 + rng.below(365), 280 + rng.below(151)))
}

// All that the player shapes or watches. The rock has room for a ledge's thickness.
fn playing_field(tab: BrowserTab, window: WindowSize) -> List<BoundingBox> {
  rock = box_between(window, Point { x: -49_000, y: 21_000 }, Point { x: 49_000, y: 73_000 })
  lip = box_between(window, Point { x: -21_750, y: 15_000 }, Point { x: 21_750, y: 22_000 })
  [rock, lip] + gardens_in(window) + tab.bounding_boxes(css(".signposts li"))
}

test "in any small window, the panels fit, show the counts and cover nothing that's played on" {
  set_time_limit(20m)
  (blooming, ledges_left) = each((0, 14), (7, 4))
  tab = open_game()
  var panels: List<Text> = [css(".journal"), css(".toolbar")]
  if blooming == 7 {
    tab.click("Example")
    tab.click("Air")
    expect becomes_true(45s, () => tab.is_visible("All seven gardens are in bloom."))
    panels.push(css(".toast"))
  }

  for window in small_windows() {
    tab.resize(window.0, window.1)
    (field, boxes) = (playing_field(tab, window), panels.map(panel => tab.bounding_box(panel)))
    for index, panel in panels {
      expect_clear_of(tab, window, panel, field + boxes[..index])
      expect not tab.overflows_horizontally(panel)
    }

    expect counts_on(tab) == ["{blooming} of 7 in bloom", "{ledges_left} ledges left"]
    expect tab.bounding_boxes(css(".score span")).all(count => is_inside(count, boxes[0]))

    // A finger can still hit each command.
    buttons = tab.bounding_boxes(css(".toolbar button"))
    expect buttons.size == 7
    expect buttons.all(it => is_inside(it, boxes[1]) and min(it.width, it.height) >= 24.0)
  }
}

test "on a phone, upright or on its side, every command can be seen and pressed, and covers nothing" {
  set_time_limit(20m)
  tab = open_game()
  for window in [(568, 280), (932, 430), (320, 568), (360, 640), (390, 800)] {
    tab.resize(window.0, window.1)
    expect_clear_of(tab, window, css(".toolbar"), playing_field(tab, window))
    expect tab.texts(css(".toolbar button"))
      == ["Shape", "Mend", "Undo", "Air", "Example", "Clear", "Challenges"]
    (toolbar, buttons) =
      (tab.bounding_box(css(".toolbar")), tab.bounding_boxes(css(".toolbar button")))
    for index, button in buttons {
      expect is_inside(button, toolbar) and min(button.width, button.height) >= 24.0
      expect not tab.overflows_horizontally(css(".toolbar button:nth-child({index + 1})"))
    }

    tap_pixel(tab, pixel_of(window, 0.0, 40.0))
    expect tab.is_visible("13 ledges left")
    tap_pixel(tab, middle_of(tab, "Undo"))
    expect tab.is_visible("14 ledges left")
  }

  // These are just wide enough for each label to be beside its icon.
  for window in [(520, 500), (590, 500)] {
    tab.resize(window.0, window.1)
    expect_clear_of(tab, window, css(".toolbar"), playing_field(tab, window))
  }
}

test "in any small window, the advice and the four figures are one press away, and cover nothing" {
  set_time_limit(20m)
  tab = open_game()
  expect not tab.is_visible("Journal")

  // With a notch and a ledge, the advice is at its longest.
  tap(tab, 0.0, 17.0)
  tap(tab, 2.0, 30.0)
  wait(2s)
  (advice, figures) = (tab.texts(css(".advice")), tab.texts(css(".balance div")))
  expect advice.size == 1 and figures.size == 4
  for window in small_windows() {
    tab.resize(window.0, window.1)
    tab.click("Journal")
    expect tab.texts(css(".advice")) == advice and tab.texts(css(".balance div")) == figures
    entries = tab.bounding_box(css(".entries"))
    panels = tab.bounding_boxes(css(".journal, .toolbar"))
    expect_clear_of(tab, window, css(".entries"), playing_field(tab, window) + panels)
    expect not tab.overflows_horizontally(css(".entries"))
    expect tab.bounding_boxes(css(".advice, .balance div")).all(line => is_inside(line, entries))

    book = tab.bounding_box("Journal")
    tap_pixel(tab, (book.x + 20.0, book.y + 20.0))
    expect tab.texts(css(".advice, .balance")) == []
  }
}

// The small windows, two real phones on their sides, and one that's upright.
fn phones() -> List<WindowSize> { small_windows() + [(568, 320), (640, 280), (390, 800)] }

// The journal, the toolbar and the one toast that shows fit, and cover nothing, nor each other.
fn expect_all_clear(tab: BrowserTab, standing: [Text], toast: Str) {
  for window in phones() {
    tab.resize(window.0, window.1)
    expect tab.texts(css(".standing :is(h2, span, .countdown)")) == standing
    expect tab.texts(css(".toast [id]")) == [Text(toast)]
    panels = [css(".journal"), css(".toolbar"), css(".toast", showing: toast)]
    (field, boxes) = (playing_field(tab, window), panels.map(panel => tab.bounding_box(panel)))
    for index, panel in panels {
      expect_clear_of(tab, window, panel, field + boxes[..index])
      expect not tab.overflows_horizontally(panel)
    }

    expect tab.bounding_boxes(css(".standing *")).all(line => is_inside(line, boxes[0]))
    expect tab.bounding_boxes(css(".star")).all(star => is_inside(star, whole(window)))
  }
}

test "on any phone, the countdown can be read, and no message covers what's played on" {
  set_time_limit(20m)
  tab = open_game()
  tab.store(:local, "best.far_corners", "damaged")
  choose(tab, "First Water")
  build_solution(tab, :first_water)
  expect becomes_true(60s, () => tab.is_visible("Win in 20 s"))
  tap(tab, 52.0, 50.0)
  wait(400ms)
  standing: List<Text> = ["First Water", "3 of 3 in bloom", "0 ledges left", "Win in 20 s"]
  expect_all_clear(tab, standing, "That rock can't bear a ledge. The outlined rock can.")

  expect becomes_true(21s, () => tab.is_visible("Won"))
  wait(400ms)
  won: List<Text> = ["First Water", "3 of 3 in bloom", "0 ledges left", "Won"]
  expect_all_clear(tab, won, "You won First Water with 0 ledges, a new best!")

  // The warning has been waiting behind them.
  wait(6s)
  expect_all_clear(tab, won, "The best that was kept for Far Corners couldn't be read.")
}

test "on any phone, each entry in the list can be reached and read" {
  set_time_limit(20m)
  tab = open_game()
  for window in [(568, 320), (640, 280), (390, 800), (320, 568)] {
    tab.resize(window.0, window.1)
    expect is_inside(tab.bounding_box(css(".toolbar")), whole(window))
    for index, challenge in Challenge.all {
      tab.click("Challenges")
      entry = css(".challenges li:nth-child({index + 1}) button")
      tab.focus(entry)
      list = tab.bounding_box(css(".challenges"))
      expect is_inside(list, whole(window)) and is_inside(tab.bounding_box(entry), list)
      expect not tab.overflows_horizontally(css(".challenges"))
      tab.click(entry)
      expect tab.texts(css(".journal h2")) == [challenge.title]

      // Its advice fits in the open journal too.
      if window.0 < window.1 { continue }
      tab.click("Journal")
      expect_clear_of(tab, window, css(".entries"), playing_field(tab, window))
      tab.press("escape")
    }
  }
}

test "on a phone on its side, a message covers neither the list's title nor its Close button" {
  set_time_limit(20m)

  // The list opens scrolled to the present challenge, and the last one's message is the longest.
  (choice, key) = each(("free_play", "cliff"), ("whole_oasis", "cliff.whole_oasis"))
  tab = open_game()
  tab.store(:local, "challenge", choice)
  tab.store(:local, key, "damaged")
  reload(tab)
  for window in [
    (568, 320), (640, 280), (568, 280), (568, 430), (932, 430), (480, 320), (956, 440),
  ] {
    tab.resize(window.0, window.1)
    tab.click("Challenges")
    expect tab.has_text(css(".toast"), "couldn't be read")
    expect_clear_of(tab, window, css(".challenges"), [tab.bounding_box(css(".toast"))])

    (list, close) = (tab.bounding_box(css(".challenges")), tab.bounding_box("Close"))
    expect is_inside(tab.bounding_box(css(".challenges h2")), list) and is_inside(close, list)
    present = tab.bounding_box(css(".challenges [aria-current=true]"))
    expect is_inside(present, list) and not present.overlaps(tab.bounding_box(css("header")))

    tap_pixel(tab, middle_of(tab, "Close"))
    expect tab.count(css("dialog")) == 0
  }
}

test "a press that closes the list or the journal does nothing else" {
  set_time_limit(20m)
  is_finger = each(false, true)
  window = (568, 430)
  tab = open_game(window: window, is_finger: is_finger)

  mend = tab.bounding_box("Mend")
  rock = pixel_of(window, -46.0, 50.0)
  button = (mend.x + 20.0, mend.y + 20.0)
  for opener in ["Journal", "Challenges"] {
    for pixel in [rock, button] {
      tab.click(opener)
      expect tab.count(css(".entries, .challenges")) == 1
      tap_pixel(tab, pixel, is_finger: is_finger)
      wait(400ms)
      expect tab.count(css(".entries, .challenges")) == 0
      expect tab.is_visible("14 ledges left") and lit_buttons(tab) == ["Shape"]
    }

    tab.click(opener)
    tab.press("escape")
    expect tab.count(css(".entries, .challenges")) == 0
  }

  // With both shut, the same presses work.
  for pixel in [rock, button] { tap_pixel(tab, pixel, is_finger: is_finger) }
  wait(400ms)
  expect tab.is_visible("13 ledges left") and lit_buttons(tab) == ["Mend"]
}

// ## On a phone that's upright

// The rock, and all of the lip that a press can chip, which begins above the water.
fn lip_and_rock(window: WindowSize) -> List<BoundingBox> {
  [
    box_between(window, Point { x: -21_750, y: 11_000 }, Point { x: 21_750, y: 23_000 }),
    box_between(window, Point { x: -49_000, y: 21_000 }, Point { x: 49_000, y: 73_000 }),
  ]
}

// The journal covers neither, open or shut. Its standing is in view, and the rest one press away.
fn expect_journal_clear(tab: BrowserTab, windows: [WindowSize], standing: [Text]) {
  for window in windows {
    tab.resize(window.0, window.1)
    expect_clear_of(tab, window, css(".journal"), lip_and_rock(window))
    journal = tab.bounding_box(css(".journal"))
    expect tab.texts(css(".standing :is(h2, span, .countdown)")) == standing
    lines = tab.bounding_boxes(css(".standing :is(h2, span, .countdown)"))
    expect lines.all(line => is_inside(line, journal))
    if tab.is_visible(css(".toast")) { expect_clear_of(tab, window, css(".toast"), [journal]) }

    has_book = tab.is_visible("Journal")
    if has_book {
      tab.click("Journal")
      expect_clear_of(tab, window, css(".entries"), lip_and_rock(window) + lines)
    }

    page = css(if has_book { ".entries" } else { ".journal" })
    (box, entries) = (tab.bounding_box(page), tab.bounding_boxes(css(".advice, .balance div")))
    expect entries.size == 5 and entries.all(entry => is_inside(entry, box))
    expect not tab.overflows_horizontally(page)
    if has_book { tab.press("escape") }
  }
}

const short_phones: List<WindowSize> = [(375, 553), (320, 548), (320, 568), (360, 640), (430, 548)]

test "on a short upright phone, the journal leaves each bare cliff clear" {
  set_time_limit(20m)
  tab = open_game()
  for challenge in Challenge.all {
    choose(tab, challenge.title)
    standing: List<Text> = [
      challenge.title,
      "0 of {challenge.wanted().size} in bloom",
      "{challenge.ledges} ledges left",
    ]
    expect_journal_clear(tab, short_phones, standing)

    tab.resize(390, 800)
    expect tab.texts(css(".advice, .balance div")).size == 5 and not tab.is_visible("Journal")
  }
}

test "on a short upright phone, the journal leaves the cliff clear while Gale is being won" {
  set_time_limit(20m)
  tab = open_game()
  choose(tab, "Gale")
  build_solution(tab, :gale)
  for countdown in ["Win in 20 s", "Won"] {
    expect becomes_true(60s, () => tab.is_visible(countdown))
    wait(400ms)
    expect_journal_clear(tab, short_phones, ["Gale", "3 of 3 in bloom", "2 ledges left", countdown])
  }
}

// The edges and the middle of the range of widths, at every tenth height until there's sky to
// spare, and windows that are drawn from all of it.
fn upright_windows() -> List<WindowSize> {
  var rng = random.new(29)
  heights = [548] + List.filled_by(14, k => 560 + k * 10)
  [320, 360, 400, 430].flat_map(width => heights.map(height => (width, height)))
    + List.filled_by(20, _ => (320 + rng.below(111), 548 + rng.below(400)))
}

test "on any upright phone, the journal at its longest covers none of the lip or the rock" {
  set_time_limit(20m)
  tab = open_game()
  tap(tab, 0.0, 17.0)
  tap(tab, 2.0, 30.0)
  tap(tab, 52.0, 50.0)
  wait(400ms)
  expect tab.has_text(css(".advice"), "catch the stream again") and tab.is_visible(css(".toast"))
  standing: List<Text> = ["Free play", "0 of 7 in bloom", "13 ledges left"]
  expect_journal_clear(tab, upright_windows(), standing)

  tab.click("Air")
  expect_journal_clear(tab, short_phones, standing)
}
