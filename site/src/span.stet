// Where a ledge lies on the cliff. All of these sizes are in millimeters.
import json { Json }
import ./distance { Figure }
import ./drops { Coordinate }
import ./hand { ledge_reach }

// The part of the cliff that can bear a ledge.
pub const half_width = 48_000
pub const top = 22_000
pub const bottom = 72_000

pub const min_width = 3000
pub const max_width = 16_000

pub data Point is Json { x: Coordinate, y: Coordinate }

pub fn Point.distance_squared(self, other: Point) -> Int {
  (@x - other.x) * (@x - other.x) + (@y - other.y) * (@y - other.y)
}

pub type Side = left | right

// A ledge is never steeper than 45 degrees.
pub type Span { pub readonly left: Point, pub readonly right: Point }
  claim 3000 <= @right.x - @left.x <= 16_000
  claim (@right.y - @left.y).abs() <= @right.x - @left.x
  claim is_on_cliff(@left) and is_on_cliff(@right)

pub Span is Json

pub fn is_on_cliff(point: Point) -> Bool {
  claim result == (point.x.abs() <= 48_000 and 22_000 <= point.y <= 72_000)

  -half_width <= point.x <= half_width and top <= point.y <= bottom
}

// A pointer can reach a ledge from a little way outside that rock.
fn is_by_cliff(point: Point) -> Bool {
  point.x.abs() <= half_width + ledge_reach and top - ledge_reach <= point.y <= bottom + ledge_reach
}

fn nearest_on_cliff(point: Point) -> Point {
  Point { x: point.x.clamp(-half_width, half_width), y: point.y.clamp(top, bottom) }
}

// The span that starts at `from`, and reaches as nearly to `toward` as a ledge can.
pub fn Span.new(from: Point, toward: Point) -> Span {
  (start, goal) = (nearest_on_cliff(from), nearest_on_cliff(toward))
  reach = (goal.x - start.x).abs()
  width = reach.clamp(min_width, max_width)
  descent = ((goal.y - start.y) * width / max(reach, width)).clamp(-width, width)
  y = (start.y + descent).clamp(top, bottom)
  if start.x - width < -half_width or (goal.x >= start.x and start.x + width <= half_width) {
    Span { left: start, right: Point { x: start.x + width, y } }
  } else {
    Span { left: Point { x: start.x - width, y }, right: start }
  }
}

// The same span moved by this much, or as far as the cliff allows.
pub fn Span.shifted(self, across: Int, down: Int) -> Span {
  x = across.clamp(-half_width - @left.x, half_width - @right.x)
  y = down.clamp(top - min(@left.y, @right.y), bottom - max(@left.y, @right.y))
  Span {
    left: Point { x: @left.x + x, y: @left.y + y },
    right: Point { x: @right.x + x, y: @right.y + y },
  }
}

pub fn Span.end(self, side: Side) -> Point {
  claim (result == @left) == (side == :left) and (result == @right) == (side == :right)

  if side == :left { @left } else { @right }
}

pub fn Span.width(self) -> Int { @right.x - @left.x }

// In percent. It's positive if the right end is the lower one.
pub fn Span.slope(self) -> Int { (@right.y - @left.y) * 100 / @width() }

pub fn Span.y_at(self, x: Coordinate) -> Int {
  // It's less than a millimeter from the straight line through the two ends.
  spec run = @right.x - @left.x
  claim ((result - @left.y) * run - (@right.y - @left.y) * (x - @left.x)).abs() < run
  claim if @left.x <= x <= @right.x { top <= result <= bottom }
  claim if @left.x - 1000 <= x <= @right.x + 1000 { top - 1000 <= result <= bottom + 1000 }

  @left.y + (@right.y - @left.y) * (x - @left.x) / @width()
}

// The square of the distance to the nearest point of the span, rounded up.
pub fn Span.distance_squared(self, point: Point) -> Int {
  require is_by_cliff(point)
  claim never panics
  claim every squared: Int { @comes_within(point, squared) == (result <= squared) }

  (x, y) = (point.x - @left.x, point.y - @left.y)
  Figure { x, y, width: @width(), descent: @right.y - @left.y }.distance_squared()
}

// Whether the square of the distance from some part of the top to the point is this or less.
pub spec fn Span.comes_within(self, point: Point, squared: Int) -> Bool {
  is_by_cliff(point)
    and Figure {
      x: point.x - @left.x,
      y: point.y - @left.y,
      width: @right.x - @left.x,
      descent: @right.y - @left.y,
    }.is_within(squared)
}

// Whether a short move from one point to another lands on the span from above.
fn Span.stops(self, from: Point, to: Point) -> Bool {
  @left.x <= max(from.x, to.x)
    and min(from.x, to.x) <= @right.x
    and to.y >= @y_at(to.x)
    and from.y < @y_at(from.x)
}

// The rule as the claims have it: a move began above the line of the top, has ended on it or under
// it, and wasn't all to one side of the span.
pub spec fn Span.is_crossed(self, from: Point, to: Point) -> Bool {
  is_beside = (from.x < @left.x and to.x < @left.x) or (from.x > @right.x and to.x > @right.x)
  @is_under(from) and not @is_under(to) and not is_beside
}

spec fn Span.is_under(self, point: Point) -> Bool { @y_at(point.x) > point.y }

// Whether a straight path goes down through the top, by plain geometry and not by the rule above.
// It starts a millimeter or more over the line of the top, ends as far under it, and meets it
// between the two ends.
spec fn Span.is_pierced(self, from: Point, to: Point) -> Bool {
  (run, descent) = (@right.x - @left.x, @right.y - @left.y)

  // These heights are multiplied by the run, and the place where they meet by their sum.
  over = descent * (from.x - @left.x) - (from.y - @left.y) * run
  under = (to.y - @left.y) * run - descent * (to.x - @left.x)
  meeting = from.x * under + to.x * over
  over >= run and under >= run and @left.x * (over + under) <= meeting <= @right.x * (over + under)
}

// The rule lets no drop through the rock, not even at a corner.
pub proof fn piercing_is_crossing(span: Span, from: Point, to: Point) {
  claim if span.is_pierced(from, to) { span.is_crossed(from, to) }
}

// Which span a short move lands on. If it crosses several, that's the uppermost where the move
// ends, and of two that are equally high, the first.
pub fn struck(spans: [Span], from: Point, to: Point) -> Size? {
  claim is_uppermost(spans, from, to, result, spans.size)

  var uppermost: Size? = none
  for index, span in spans {
    // It's the answer for the spans so far.
    invariant is_uppermost(spans, from, to, uppermost, index)

    if not span.stops(from, to) { continue }
    if uppermost is some(hit) and spans[hit].y_at(to.x) <= span.y_at(to.x) { continue }
    uppermost = index
  }

  uppermost
}

// That's asked of the first `count` spans.
pub spec fn is_uppermost(spans: [Span], from: Point, to: Point, found: Size?, count: Int) -> Bool {
  (if found is some(hit) { hit < count and spans[hit].is_crossed(from, to) })
    and every other in 0..count {
      if spans[other].is_crossed(from, to) {
        found is some(hit) and (spans[hit].y_at(to.x), hit) <= (spans[other].y_at(to.x), other)
      }
    }
}
