// Which ends pour onto another ledge instead of into the air. Sizes are in millimeters.
import ./dice { Dice }
import ./drops { Drop }
import ./ledge { share_toward, spout_beyond }
import ./span { Point, Side, Span }

// An end touches a ledge whose top is this near.
const reach = 600

// A ledge is known by its place in the list.
pub data End { ledge: Size, side: Side }

// The ledge that gets the water from each end. An end that isn't here leads to no ledge.
pub type Routes = Map<End, Size>

// Joins each end to the nearest ledge that it touches, unless that would trap water.
pub fn find(spans: [Span]) -> Routes {
  // The ends are settled from the top down. So it's always the lowest end of a ring that would
  // close it, and what falls from there is clear of the whole ring.
  ends = List.filled_by(2 * spans.size, k => End { ledge: k / 2, side: Side.all[k % 2] })

  // A joint can lift water a little, so a ring may also be closed by a fall. `routes` has those
  // too.
  var joints = Routes(), routes = Routes()
  for end in ends.sorted_by(end => place(spans, end).y) {
    if join(spans, end, edit routes) is some(other) {
      joints[end] = other
    } else if ledge_below(spans, end) is some(other) {
      routes[end] = other
    }
  }

  joints
}

fn place(spans: [Span], end: End) -> Point { spans[end.ledge].end(end.side) }

// Adds a route to the nearest ledge that can take this end's water, and returns that ledge.
fn join(spans: [Span], end: End, edit routes: Routes) -> Size? {
  touched = List.filled_by(spans.size, k => k).filter(other => can_pour_onto(spans, end, other))
  for other in touched.sorted_by(other => spans[other].distance_squared(place(spans, end))) {
    routes[end] = other
    if has_way_out(spans, routes, end.ledge) { return other }
  }

  _ = routes.swap_remove(end)
  none
}

// Whether the end touches the other ledge, and doesn't make a V with it.
fn can_pour_onto(spans: [Span], end: End, other: Size) -> Bool {
  at = place(spans, end)
  is_v = share_toward(spans[end.ledge], end.side) > 50
    and Side.all.any(
      side => share_toward(spans[other], side) > 50
        and spans[other].end(side).distance_squared(at) <= reach * reach
    )
  other != end.ledge and spans[other].distance_squared(at) <= reach * reach and not is_v
}

// Whether the main flow from this ledge comes to an end that leads to no ledge. A trickle from a
// high end doesn't count, since a few of those in a row let almost nothing out.
fn has_way_out(spans: [Span], routes: Routes, start: Size) -> Bool {
  var seen = Set.of([start]), waiting: List<Size> = [start]
  while waiting.pop() is some(ledge) {
    for side in Side.all {
      if share_toward(spans[ledge], side) < 50 { continue }
      next = routes.get(End { ledge, side }) else return true
      if seen.add(next) { waiting.push(next) }
    }
  }

  false
}

// The ledge that a usual drop from this end lands on, in still air.
fn ledge_below(spans: [Span], end: End) -> Size? {
  var drop = spout_beyond(spans[end.ledge], end.side).usual_drop(), dice = Dice(1)
  while drop.y < span.bottom {
    from = Point { x: drop.x, y: drop.y }
    drop.fall(0, edit dice)
    to = Point { x: drop.x, y: drop.y }
    if spans.find_where(other => other.stops(from, to)) is some(hit) { return hit }
  }

  none
}
