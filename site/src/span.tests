import ./helpers/places { at_meters }

test "a span is the same whichever end it's drawn from" {
  span = each(Span(at_meters(0, 30), at_meters(10, 32)), Span(at_meters(10, 32), at_meters(0, 30)))
  expect span.left == at_meters(0, 30) and span.right == at_meters(10, 32) and span.slope() == 20
}

test "one that's too long is cut short at the same slope" {
  expect Span(at_meters(0, 30), at_meters(32, 38)).right == at_meters(16, 34)
}

test "one that's too short turns back from the edge of the cliff" {
  expect Span(at_meters(47, 30), at_meters(60, 30)).left == at_meters(44, 30)
}

test "it stops what falls on it, but not what passes beside it or rises from below" {
  span = Span(at_meters(0, 30), at_meters(10, 40))
  expect span.stops(at_meters(5, 34), at_meters(5, 35))
  expect not span.stops(at_meters(5, 33), at_meters(5, 34))
    and not span.stops(at_meters(5, 36), at_meters(5, 37))
  expect not span.stops(at_meters(11, 40), at_meters(11, 42))
    and not span.stops(at_meters(5, 36), at_meters(5, 34))
}

test "moving it keeps its shape" (from: Point, toward: Point, across: i32, down: i32) {
  span = Span(from, toward)
  moved = span.shifted(across, down)
  expect moved.width() == span.width() and moved.slope() == span.slope()
}
