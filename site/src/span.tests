fn at(x: Int, y: Int) -> Point { Point { x: x * 1000, y: y * 1000 } }

test "a span is the same whichever end it's drawn from" {
  span = each(Span(at(0, 30), at(10, 32)), Span(at(10, 32), at(0, 30)))
  expect span.left == at(0, 30) and span.right == at(10, 32) and span.slope() == 20
}

test "one that's too long is cut short at the same slope" {
  expect Span(at(0, 30), at(32, 38)).right == at(16, 34)
}

test "one that's too short turns back from the edge of the cliff" {
  expect Span(at(47, 30), at(60, 30)).left == at(44, 30)
}

test "it stops what falls on it, but not what passes beside it or rises from below" {
  span = Span(at(0, 30), at(10, 40))
  expect span.stops(at(5, 34), at(5, 35))
  expect not span.stops(at(5, 33), at(5, 34)) and not span.stops(at(5, 36), at(5, 37))
  expect not span.stops(at(11, 40), at(11, 42)) and not span.stops(at(5, 36), at(5, 34))
}

test "moving it keeps its shape" (from: Point, toward: Point, across: i32, down: i32) {
  span = Span(from, toward)
  moved = span.shifted(across, down)
  expect moved.width() == span.width() and moved.slope() == span.slope()
}
