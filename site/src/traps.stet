// What it is for ledges to trap water, as the claims have it. None of this runs.
import ./joints { End, Routes }
import ./ledge { Heading, share_toward }
import ./span { Side, Span }

// A group of ledges is a trap if each end that gets half of a ledge's water, or more, is joined to
// a ledge in the group. So a trickle doesn't count as a way out.
pub spec fn is_trap(group: Set<Size>, spans: [Span], headings: [Heading], joints: Routes) -> Bool {
  every end: End {
    if is_outlet(end, group, spans, headings) { leads_into(group, joints, end) }
  }
}

spec fn is_outlet(end: End, group: Set<Size>, spans: [Span], headings: [Heading]) -> Bool {
  end.ledge < spans.size
    and group.has(end.ledge)
    and share_toward(spans[end.ledge], end.side, heading: headings.get(end.ledge) else :either)
      >= 50
}

pub spec fn leads_into(group: Set<Size>, routes: Routes, end: End) -> Bool {
  routes.get(end) is some(next) and group.has(next)
}

// No group of the ledges is a trap. With no headings, each shares its water by its tilt.
pub spec fn are_absent(spans: [Span], headings: [Heading], joints: Routes) -> Bool {
  every group: Set<Size> {
    if is_trap(group, spans, headings, joints) {
      every ledge in 0..spans.size { not group.has(ledge) }
    }
  }
}

pub spec fn are_among(joints: Routes, routes: Routes) -> Bool {
  every end, onto in joints { routes.get(end) == onto }
}

pub proof fn none_without_joints(spans: [Span], joints: Routes) {
  require joints.is_empty()
  claim are_absent(spans, [], joints)

  prove every group: Set<Size> {
    every ledge in 0..spans.size {
      if group.has(ledge) {
        is_outlet(End { ledge, side: :left }, group, spans, [])
          or is_outlet(End { ledge, side: :right }, group, spans, [])
      }
    }
  }
}

// ## A new joint makes no trap

// The group would become a trap if the end were joined to the other ledge.
spec fn would_close(
  group: Set<Size>,
  spans: [Span],
  routes: Routes,
  end: End,
  other: Size,
) -> Bool {
  group.has(end.ledge) and group.has(other) and every outlet: End {
    if outlet != end and is_outlet(outlet, group, spans, []) { leads_into(group, routes, outlet) }
  }
}

pub spec fn is_safe_to_join(spans: [Span], routes: Routes, end: End, other: Size) -> Bool {
  every group: Set<Size> { not would_close(group, spans, routes, end, other) }
}

// Any trap that the joint would close has this ledge in it.
pub spec fn is_caught(ledge: Size, spans: [Span], routes: Routes, end: End, other: Size) -> Bool {
  ledge < spans.size and every group: Set<Size> {
    if would_close(group, spans, routes, end, other) { group.has(ledge) }
  }
}

pub proof fn join_safely(
  spans: [Span],
  joints: Routes,
  routes: Routes,
  after: Routes,
  end: End,
  other: Size,
) {
  require are_absent(spans, [], joints) and are_among(joints, routes)
  require is_safe_to_join(spans, routes, end, other)
  require every key: End {
    after.get(key) == if key == end { some(other) } else { joints.get(key) }
  }

  claim are_absent(spans, [], after)

  // A trap that didn't need the new joint was one already, and none does need it.
  prove every group: Set<Size> {
    if is_trap(group, spans, [], after) { is_trap(group, spans, [], joints) }
  } by {
    prove not would_close(group, spans, routes, end, other)
    prove not is_outlet(end, group, spans, [])
  }
}

// ## Nor does a heading

// Following these headings from any ledge that has one leads clear of all the ledges.
pub spec fn lead_out(ways: [Heading], routes: Routes) -> Bool {
  every group: Set<Size> {
    if keeps_ways(group, ways, routes) {
      every ledge in 0..ways.size {
        if group.has(ledge) { ways[ledge] == :either }
      }
    }
  }
}

pub spec fn keeps_ways(group: Set<Size>, ways: [Heading], routes: Routes) -> Bool {
  every ledge in 0..ways.size {
    if group.has(ledge) and ways[ledge] is :only(side) {
      leads_into(group, routes, End { ledge, side })
    }
  }
}

// No ledge is headed for an end that its tilt gives less than half of its water.
pub spec fn run_downhill(headings: [Heading], spans: [Span]) -> Bool {
  headings.size == spans.size and every ledge in 0..spans.size {
    if headings[ledge] is :only(side) { share_toward(spans[ledge], side) >= 50 }
  }
}

pub proof fn head_safely(
  spans: [Span],
  joints: Routes,
  routes: Routes,
  ways: [Heading],
  headings: [Heading],
) {
  require are_absent(spans, [], joints) and are_among(joints, routes)
  require lead_out(ways, routes) and run_downhill(ways, spans) and headings.size == spans.size
  require every ledge in 0..spans.size {
    headings[ledge] == :either or headings[ledge] == ways[ledge]
  }

  claim are_absent(spans, headings, joints)

  // A trap would keep its ledges' ways out inside it, so none of them has one. Then none has a
  // heading either, and it was a trap already.
  prove every group: Set<Size> {
    if is_trap(group, spans, headings, joints) { is_trap(group, spans, [], joints) }
  } by {
    prove every ledge in 0..spans.size {
      if group.has(ledge) and ways[ledge] is :only(side) {
        is_outlet(End { ledge, side }, group, spans, headings)
      }
    }

    prove keeps_ways(group, ways, routes)
    prove every end: End {
      is_outlet(end, group, spans, headings) == is_outlet(end, group, spans, [])
    }
  }
}
