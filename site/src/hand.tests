fn at(x: Int, y: Int) -> Point { Point { x: x * 1000, y: y * 1000 } }

fn drag(edit waterfall: Waterfall, from: Point, to: Point, tool: Tool = :shape) {
  var hand = Hand()
  hand.press(from, tool, edit waterfall)
  hand.move_to(to, edit waterfall)
}

fn with_a_ledge() -> Waterfall {
  var waterfall = Waterfall(1)
  drag(edit waterfall, at(0, 40), at(10, 42))
  waterfall
}

fn spans(waterfall: Waterfall) -> List<Span> { waterfall.ledges.map(ledge => ledge.span) }

test "a press chips the lip, and holding deepens the notch until it's let go" {
  var waterfall = Waterfall(1), hand = Hand()
  hand.press(at(3, 17), :shape, edit waterfall)
  expect waterfall.lip.depths[16] == 4
  for _ in 0..15 { hand.step(edit waterfall) }
  hand.release()
  for _ in 0..15 { hand.step(edit waterfall) }
  expect waterfall.lip.depths[16] == 7

  hand.press(at(3, 17), :mend, edit waterfall)
  expect waterfall.lip.depths[16] == 3
}

test "a drag lays a ledge, and a tap leaves one that leans outward" {
  var waterfall = with_a_ledge()
  drag(edit waterfall, at(-20, 50), at(-21, 50))
  expect spans(waterfall)[0] == Span(at(0, 40), at(10, 42))
  expect spans(waterfall)[1].slope() == -15 and spans(waterfall)[1].y_at(-20_000) == 50_000
}

test "a ledge is carried by its middle, and tilted by an end" {
  var waterfall = with_a_ledge()
  drag(edit waterfall, at(5, 41), at(-5, 51))
  expect spans(waterfall) == [Span(at(-10, 50), at(0, 52))]
  drag(edit waterfall, at(-10, 50), at(-8, 55))
  expect spans(waterfall) == [Span(at(-8, 55), at(0, 52))]
}

test "mending removes only the ledge that's touched" {
  var waterfall = with_a_ledge()
  drag(edit waterfall, at(5, 50), at(5, 50), tool: :mend)
  expect waterfall.ledges.size == 1
  drag(edit waterfall, at(5, 41), at(9, 50), tool: :mend)
  expect waterfall.ledges.is_empty()
}

test "the sky and the sand can't be shaped" {
  var waterfall = Waterfall(1)
  drag(edit waterfall, each(at(0, 3), at(-70, 40), at(0, 90), at(35, 17)), at(0, 40))
  expect waterfall == Waterfall(1)
}
