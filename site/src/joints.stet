// Which ends pour onto another ledge instead of into the air. Sizes are in millimeters.
import ./dice { Dice }
import ./distance { square }
import ./drops { Drop }
import ./ledge { share_toward, spout_beyond }
import ./span { Point, Side, Span }
import ./traps

// An end touches a ledge whose top is this near.
const reach = 600

// A ledge is known by its place in the list.
pub data End { ledge: Size, side: Side }

// The ledge that gets the water from each end. An end that isn't here leads to no ledge.
pub type Routes = Map<End, Size>

// `routes` has the joints, and also the ledge that each free end's drops usually fall on.
pub data Network { joints: Routes, routes: Routes }

// ## The rule, as the claims have it
// It shares no measure with the code below, so that one slip can't change both.

pub spec fn fit(spans: [Span], joints: Routes) -> Bool {
  every end: End {
    if end.ledge < spans.size { fits(spans, end, joints.get(end), spans.size) }
  }
}

// An end is only joined to a ledge that it touches. And it's never left to pour through rock: if it
// touches a ledge that reaches lower, it's joined to that one, or to one that comes before it.
// That's asked of the first `count` ledges.
spec fn fits(spans: [Span], end: End, joint: Size?, count: Int) -> Bool {
  at = tip(spans[end.ledge], end.side)
  (if joint is some(onto) { onto < count and may_join(spans, end, onto) })
    and every other in 0..count {
      if may_join(spans, end, other) and reaches_below(spans[other], at.y) {
        joint is some(onto)
          and is_no_farther(spans[onto], spans[other], at)
          and if other < onto { not is_no_farther(spans[other], spans[onto], at) }
      }
    }
}

// The end is within 0.6 m of the other ledge's top, and the two don't make a V.
spec fn may_join(spans: [Span], end: End, other: Size) -> Bool {
  (own, at) = (spans[end.ledge], tip(spans[end.ledge], end.side))
  makes_v = is_low_end(own, end.side) and any side: Side {
    far = tip(spans[other], side)
    is_low_end(spans[other], side) and square(far.x - at.x) + square(far.y - at.y) <= square(600)
  }

  other != end.ledge and spans[other].comes_within(at, square(600)) and not makes_v
}

spec fn tip(span: Span, side: Side) -> Point {
  match side {
    :left => span.left
    :right => span.right
  }
}

// The span slopes down to this end by 1% or more.
spec fn is_low_end(span: Span, side: Side) -> Bool {
  (tip(span, side).y - min(span.left.y, span.right.y)) * 100 >= span.right.x - span.left.x
}

spec fn is_no_farther(span: Span, other: Span, at: Point) -> Bool {
  every squared: Int {
    if other.comes_within(at, squared) { span.comes_within(at, squared) }
  }
}

spec fn reaches_below(span: Span, y: Int) -> Bool { max(span.left.y, span.right.y) > y }

// ## Finding the joints

// Joins each end to the nearest ledge that it touches, unless that would trap water.
pub fn find(spans: [Span]) -> Network {
  claim fit(spans, result.joints)
  claim traps.are_absent(spans, [], result.joints)
  claim traps.are_among(result.joints, result.routes)
  claim every _, onto in result.routes { onto < spans.size }

  // The ends are settled from the top down. So it's always the lowest end of a ring that would
  // close it, and what falls from there is clear of the whole ring. A level ledge comes after a
  // foot that rests on it, or that foot would pour through it.
  ends = all_ends(spans.size).sorted_by(end => (place(spans, end).y, spans[end.ledge].slope() == 0))
  prove every end: End { ends.has(end) == (end.ledge < spans.size) }
  prove every end: End { ends.count(other => other == end) <= 1 }

  // A joint can lift water a little, so even a fall may close a ring.
  var joints = Routes(), routes = Routes()
  proof traps.none_without_joints(spans, joints)
  for i, end in ends {
    invariant every key, onto in routes { ends[..i].has(key) and onto < spans.size }
    invariant traps.are_absent(spans, [], joints) and traps.are_among(joints, routes)
    invariant every key: End {
      if joints.has(key) or ends[..i].has(key) {
        key.ledge < spans.size and fits(spans, key, joints.get(key), spans.size)
      }
    }

    prove not ends[..i].has(end) by {
      prove ends.count(other => other == end) <= 1
      prove ends[..i + 1].count(other => other == end) <= 1
    }

    if taker(spans, routes, end) is some(other) {
      spec earlier = joints
      joints[end] = other
      proof traps.join_safely(spans, earlier, routes, joints, end, other)
      routes[end] = other
    } else if ledge_below(spans, end) is some(other) {
      routes[end] = other
    }
  }

  Network { joints, routes }
}

fn all_ends(ledge_count: Size) -> List<End> {
  claim every end: End { result.has(end) == (end.ledge < ledge_count) }
  claim every end: End { result.count(other => other == end) <= 1 }

  var ends = List<End>()
  for ledge in 0..ledge_count {
    ends.push(End { ledge, side: :left })
    ends.push(End { ledge, side: :right })
  }

  ends
}

fn place(spans: [Span], end: End) -> Point {
  require end.ledge < spans.size
  claim never panics
  claim result == tip(spans[end.ledge], end.side)

  spans[end.ledge].end(end.side)
}

// Whether the first ledge's top is at least as near to the end as the second's is.
fn is_as_near(spans: [Span], end: End, first: Size, second: Size) -> Bool {
  require end.ledge < spans.size and first < spans.size and second < spans.size
  claim result == is_no_farther(spans[first], spans[second], place(spans, end))

  at = place(spans, end)
  spans[first].distance_squared(at) <= spans[second].distance_squared(at)
}

// The nearest ledge that can take this end's water.
fn taker(spans: [Span], routes: Routes, end: End) -> Size? {
  proved require is_next(spans, routes, end)
  claim fits(spans, end, result, spans.size)
  claim if result is some(onto) { traps.is_safe_to_join(spans, routes, end, onto) }

  var nearest: Size? = none
  for other in 0..spans.size {
    // It's the answer for the ledges so far.
    invariant fits(spans, end, nearest, other)

    if not can_pour_onto(spans, end, other) or would_trap(spans, routes, end, other) { continue }
    if nearest is some(onto) and is_as_near(spans, end, onto, other) { continue }
    nearest = other
  }

  nearest
}

// No end that's lower than this one has been settled yet.
spec fn is_next(spans: [Span], routes: Routes, end: End) -> Bool {
  end.ledge < spans.size and every settled, onto in routes {
    onto < spans.size
      and settled.ledge < spans.size
      and place(spans, settled).y <= place(spans, end).y
  }
}

// Whether the end touches the other ledge, and doesn't make a V with it.
fn can_pour_onto(spans: [Span], end: End, other: Size) -> Bool {
  require end.ledge < spans.size and other < spans.size
  claim never panics
  claim result == may_join(spans, end, other)

  is_v = low_side(spans[end.ledge]) == end.side
    and low_side(spans[other]) is some(side)
    and spans[other].end(side).distance_squared(place(spans, end)) <= reach * reach
  other != end.ledge
    and spans[other].distance_squared(place(spans, end)) <= reach * reach
    and not is_v
}

// A level ledge has none.
fn low_side(span: Span) -> Side? {
  claim every side: Side { (result == side) == is_low_end(span, side) }

  if span.slope() == 0 { return none }
  if span.slope() > 0 { :right } else { :left }
}

// Whether joining the end to the other ledge would leave its main flow with no way out. A trickle
// from a high end doesn't count, since a few of those in a row let almost nothing through.
fn would_trap(spans: [Span], routes: Routes, end: End, other: Size) -> Bool {
  proved require is_next(spans, routes, end) and other < spans.size
  spec leads_lower = reaches_below(spans[other], place(spans, end).y)
  claim if leads_lower { not result }
  claim result or traps.is_safe_to_join(spans, routes, end, other)

  var seen = Set.of([end.ledge, other]), waiting: List<Size> = [end.ledge, other]
  while waiting.pop() is some(ledge) {
    invariant if leads_lower { waiting.last() == other }
    decreases unseen(seen, spans.size) + waiting.size
    invariant every member in waiting { traps.is_caught(member, spans, routes, end, other) }

    spec work = unseen(seen, spans.size) + waiting.size
    for side in Side.all {
      invariant unseen(seen, spans.size) + waiting.size == work
      invariant every member in waiting { traps.is_caught(member, spans, routes, end, other) }

      outlet = End { ledge, side }
      if outlet == end or share_toward(spans[ledge], side) < 50 { continue }
      next = routes.get(outlet) else return false
      spec earlier = seen
      if seen.add(next) { waiting.push(next) }
      proof one_fewer(earlier, seen, next, spans.size)
    }
  }

  true
}

spec fn unseen(seen: Set<Size>, count: Size) -> Int {
  claim result >= 0

  if count == 0 { return 0 }
  unseen(seen, count - 1) + if seen.has(count - 1) { 0 } else { 1 }
}

proof fn one_fewer(before: Set<Size>, after: Set<Size>, added: Size, count: Size) {
  require every ledge: Size { after.has(ledge) == (before.has(ledge) or ledge == added) }
  claim unseen(after, count)
    == unseen(before, count) - if added < count and not before.has(added) { 1 } else { 0 }

  if count > 0 { one_fewer(before, after, added, count - 1) }
}

// The ledge that a usual drop from this end lands on, in still air.
fn ledge_below(spans: [Span], end: End) -> Size? {
  proved require end.ledge < spans.size
  claim if result is some(hit) { hit < spans.size }

  var drop = spout_beyond(spans[end.ledge], end.side).usual_drop(), dice = Dice(1)
  while drop.y < span.bottom {
    invariant drop.speed_y >= 60
    decreases span.bottom + 1000 - drop.y

    from = Point { x: drop.x, y: drop.y }
    drop.fall(0, edit dice)
    to = Point { x: drop.x, y: drop.y }
    if span.struck(spans, from, to) is some(hit) { return hit }
  }

  none
}
