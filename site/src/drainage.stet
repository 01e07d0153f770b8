// Keeps water from piling up in a maze of ledges. joints.stet leaves every ledge a way out, but
// that isn't enough: if each of 14 level shelves sends half of its water back to the first, only
// one part in thousands gets through. Sizes are in millimeters.
import ./drops { Percent }
import ./joints { End, Network, Routes }
import ./ledge { Heading, share_toward }
import ./span { Side, Span, max_width }
import ./traps

// A ledge is backed up if its water would cross more ledge than this, on average, before it's clear
// of them all. A level row from one edge of the cliff to the other comes to less.
const longest_run = 400_000

// Water is followed over this many ledges, which come to over twice `longest_run` however short
// they are.
const most_crossings = 300

// Each ledge that's backed up is headed for its nearest way out.
pub fn headings(spans: [Span], network: Network) -> List<Heading> {
  proved require traps.are_absent(spans, [], network.joints)
  proved require traps.are_among(network.joints, network.routes)
  proved require every _, onto in network.routes { onto < spans.size }
  claim traps.run_downhill(result, spans)
  claim traps.are_absent(spans, result, network.joints)

  routes = network.routes
  ways = ways_out(spans, routes)
  var chosen = List.filled(spans.size, Heading.either)

  // The worst maze is dealt with first, since a ledge that only feeds it may then be left alone.
  for _ in spans {
    runs = mean_runs(spans, routes, chosen)
    var worst: Size? = none
    for ledge, run in runs {
      if chosen[ledge] != :either or run <= longest_run { continue }
      if worst is some(other) and runs[other] >= run { continue }
      worst = ledge
    }

    maze = downstream(spans, routes, worst else break)
    for ledge, run in runs {
      if maze.has(ledge) and run > longest_run { chosen[ledge] = ways[ledge] }
    }
  }

  proof traps.head_safely(spans, network.joints, routes, ways, chosen)
  chosen
}

// This ledge, and all that its water can reach.
fn downstream(spans: [Span], routes: Routes, first: Size) -> Set<Size> {
  var reached = Set.of([first])
  for _ in spans {
    for ledge, span in spans {
      for side in Side.all {
        if not reached.has(ledge) or share_toward(span, side) == 0 { continue }
        if routes.get(End { ledge, side }) is some(next) { _ = reached.add(next) }
      }
    }
  }

  reached
}

// For each ledge, the end from which water can get clear by crossing the fewest others. Only an end
// that has half of the water or more will do, so none is sent uphill.
fn ways_out(spans: [Span], routes: Routes) -> List<Heading> {
  proved require every _, onto in routes { onto < spans.size }
  claim traps.lead_out(result, routes) and traps.run_downhill(result, spans)

  var ways = List.filled(spans.size, Heading.either)
  for _ in spans {
    nearer = copy ways
    for ledge, span in spans {
      for side in Side.all {
        invariant every k in 0..spans.size { nearer[k] == :either or nearer[k] == ways[k] }

        if ways[ledge] != :either or share_toward(span, side) < 50 { continue }
        if routes.get(End { ledge, side }) is some(next) and nearer[next] == :either { continue }
        ways[ledge] = :only(side)
      }
    }
  }

  ways
}

// How far the water from each ledge runs, on average. A ledge counts in full each time that the
// water comes to it.
fn mean_runs(spans: [Span], routes: Routes, chosen: [Heading]) -> List<Int> {
  proved require chosen.size == spans.size and every _, onto in routes { onto < spans.size }
  claim result.size == spans.size

  var runs = List.filled(spans.size, 0)
  for crossings in 0..most_crossings {
    invariant runs.size == spans.size and every run in runs { 0 <= run <= crossings * max_width }

    var longer = List<Int>()
    for ledge, span in spans {
      left = if routes.get(End { ledge, side: :left }) is some(next) { runs[next] } else { 0 }
      right = if routes.get(End { ledge, side: :right }) is some(next) { runs[next] } else { 0 }
      longer.push(
        span.width() + blend(left, right, share_toward(span, :right, heading: chosen[ledge]))
      )
    }

    if longer == runs { break }
    runs = longer
  }

  runs
}

fn blend(left: Size, right: Size, rightward: Percent) -> Int {
  claim min(left, right) <= result <= max(left, right)

  left + (right - left) * rightward / 100
}
