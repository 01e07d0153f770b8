import test_tabs { BrowserTab }
import ./helpers/kept_cliffs { kept_in }
import ./helpers/pictures { color_at, watch }
import ./helpers/places { at_meters }
import ./helpers/tabs { desktop, drag, open_game, point_at, tap }

fn drag_hand(edit waterfall: Waterfall, from: Point, to: Point, tool: Tool = :shape) {
  var hand = Hand()
  hand.press(from, tool, edit waterfall)
  hand.move_to(to, edit waterfall)
}

fn with_a_ledge() -> Waterfall {
  var waterfall = Waterfall(1)
  drag_hand(edit waterfall, at_meters(0, 40), at_meters(10, 42))
  waterfall
}

fn spans(waterfall: Waterfall) -> List<Span> { waterfall.ledges.map(ledge => ledge.span) }

test "a press chips the lip, and holding deepens the notch until it's let go" {
  var waterfall = Waterfall(1), hand = Hand()
  hand.press(at_meters(3, 17), :shape, edit waterfall)
  expect waterfall.lip.depths[16] == 4
  for _ in 0..15 { hand.step(edit waterfall) }
  hand.release()
  for _ in 0..15 { hand.step(edit waterfall) }
  expect waterfall.lip.depths[16] == 7

  hand.press(at_meters(3, 17), :mend, edit waterfall)
  expect waterfall.lip.depths[16] == 3
}

test "a drag lays a ledge, and a tap leaves one that leans outward" {
  var waterfall = with_a_ledge()
  drag_hand(edit waterfall, at_meters(-20, 50), at_meters(-21, 50))
  expect spans(waterfall)[0] == Span(at_meters(0, 40), at_meters(10, 42))
  expect spans(waterfall)[1].slope() == -15 and spans(waterfall)[1].y_at(-20_000) == 50_000
}

test "a ledge is carried by its middle, and tilted by an end" {
  var waterfall = with_a_ledge()
  drag_hand(edit waterfall, at_meters(5, 41), at_meters(-5, 51))
  expect spans(waterfall) == [Span(at_meters(-10, 50), at_meters(0, 52))]
  drag_hand(edit waterfall, at_meters(-10, 50), at_meters(-8, 55))
  expect spans(waterfall) == [Span(at_meters(-8, 55), at_meters(0, 52))]
}

test "mending removes only the ledge that's touched" {
  var waterfall = with_a_ledge()
  drag_hand(edit waterfall, at_meters(5, 50), at_meters(5, 50), tool: :mend)
  expect waterfall.ledges.size == 1
  drag_hand(edit waterfall, at_meters(5, 41), at_meters(9, 50), tool: :mend)
  expect waterfall.ledges.is_empty()
}

test "the sky and the sand can't be shaped" {
  var waterfall = Waterfall(1)
  (x, y) = each((0.0, 3.0), (-70.0, 40.0), (0.0, 90.0), (35.0, 17.0))
  drag_hand(edit waterfall, at_meters(x, y), at_meters(0, 40))
  expect waterfall == Waterfall(1)
}

// ## Where two ledges are in reach

// The first ledge is steep and the second level. The third lies in the rock's last corner.
fn taken_at(x: Int, y: Int) -> Size? {
  var waterfall = Waterfall(1)
  for (from, to) in [
    (at_meters(0, 30), at_meters(10, 40)), (at_meters(0, 38), at_meters(7, 38)),
    (at_meters(38, 72), at_meters(48, 72)),
  ] {
    _ = waterfall.add_ledge(Span(from, to))
  }

  target_at(Point { x, y }, waterfall).ledge_index()
}

// The first place is 1.6 m under the steep ledge and 1.4 m over the level one, but nearer to the
// steep one in a straight line. The third is too, but is out of its reach.
test taken_at {
  5000, 36_600   => some(0)
  5000, 37_000   => some(1)
  4000, 36_100   => some(1)
  50_000, 74_000 => some(2)
  50_001, 74_000 => none
  50_000, 74_001 => none
}

// A ledge that's lit has a pale ring around each end.
fn is_ringed(tab: BrowserTab, x: F64, y: F64) -> Bool { color_at(tab, x, y - 0.9).g > 200 }

test "beside a joint, the mouse lights the nearer ledge" with test_tabs {
  set_time_limit(20m)
  tab = open_game()
  for y in [30.0, 36.0] { drag(tab, (30.0, y), (40.0, 32.0)) }
  for (y, lit) in [(31.4, [true, false]), (33.2, [false, true])] {
    point_at(tab, 37.0, y)
    watch(tab, 0s)
    expect [is_ringed(tab, 30.0, 30.0), is_ringed(tab, 30.0, 36.0)] == lit
  }
}

test "beside a joint, Mend takes the nearer ledge, and on it the later one" with test_tabs {
  set_time_limit(20m)
  tab = open_game(window: desktop)
  drag(tab, (0.0, 30.0), (10.0, 32.0))
  drag(tab, (20.0, 34.0), (10.0, 32.0))
  [first, second] = kept_in(tab).spans else panic("two were laid")
  tab.click("Mend")
  for (x, y, left) in [(8.25, 31.625, second), (11.75, 32.375, first), (10.0, 32.0, first)] {
    tap(tab, x, y)
    expect kept_in(tab).spans == [left]
    tab.click("Undo")
  }
}

test "a drag carries the nearer of two ledges" with test_tabs {
  set_time_limit(20m)
  tab = open_game(window: desktop)
  for y in [30.0, 51.75] { drag(tab, (0.0, y), (10.0, y)) }
  drag(tab, (5.0, 51.75), (5.0, 31.75))
  for (y, depths) in [(30.0, [40_000, 31_750]), (31.0, [30_000, 41_750])] {
    drag(tab, (5.0, y), (5.0, y + 10.0))
    expect every index, span in kept_in(tab).spans { (span.left.y - depths[index]).abs() <= 2 }
    tab.click("Undo")
  }
}
