// What pressing, dragging and letting go do to the cliff. Sizes are in millimeters.
import ./lip { SlotIndex }
import ./span { Point, Span, is_on_cliff }
import ./waterfall { Waterfall, spans_of }

// How near the pointer has to be to take hold of a ledge, or of its end.
pub const ledge_reach = 2000

// How far over or under the lip a press still works on it.
const lip_reach = 6000

// A press that lays a ledge is a tap, until the pointer has gone farther than this.
const tap_slack = 2000

const chips_per_blow = 4
const ticks_per_chip = 5

pub type Tool = shape | mend

// What's under the pointer.
pub type Target =
  | nothing
  | bare_rock
  | lip_slot(SlotIndex)
  | ledge(Size)
  | ledge_end(Size, other_end: Point)

pub fn Target.ledge_index(self) -> Size? {
  if self is :ledge(index) | :ledge_end(index, _) { index } else { none }
}

type TicksSinceChip = Int where 0 <= it < ticks_per_chip

type Grip =
  | empty
  | on_lip(Tool, ticks: TicksSinceChip)
  | placing(Size, pressed_at: Point)
  | stretching(Size, anchor: Point)
  | carrying(Size, from: Span, pressed_at: Point)

pub type Hand { pub readonly at: Point? = none, grip: Grip = :empty }

pub fn Hand.new() -> Hand { Hand {} }

pub spec fn Hand.is_empty(self) -> Bool { @grip is :empty }

// The place in the list of the ledge that it's holding.
pub spec fn Hand.held(self) -> Size? {
  match @grip {
    :placing(index, _) | :stretching(index, _) | :carrying(index, _, _) => index
    else => none
  }
}

// The same ledges are in the same places in the list, and none has moved but this one.
pub spec fn moves_only(held: Size?, before: Waterfall, after: Waterfall) -> Bool {
  after.ledges.size == before.ledges.size and every index in 0..after.ledges.size {
    held == index or after.ledges[index].span == before.ledges[index].span
  }
}

// The pointer is within 2 m above or below the ledge's top. Past an end, it's within 2 m of that
// end, both across and down.
spec fn is_in_reach(span: Span, at: Point) -> Bool {
  x = at.x.clamp(span.left.x, span.right.x)
  (at.x - x).abs() <= 2000 and (at.y - span.y_at(x)).abs() <= 2000
}

// What's found is the nearest of the first `count` spans that are in reach, and of two that are
// equally near, the later. It's none only if none is in reach.
spec fn is_nearest(spans: [Span], at: Point, found: Size?, count: Int) -> Bool {
  (if found is some(index) { index < count and is_in_reach(spans[index], at) })
    and every other in 0..count {
      if is_in_reach(spans[other], at) {
        found is some(index)
          and (spans[index].distance_squared(at), other)
            <= (spans[other].distance_squared(at), index)
      }
    }
}

pub fn Hand.target(self, waterfall: Waterfall) -> Target {
  match @grip {
    :placing(index, _) | :stretching(index, _) | :carrying(index, _, _) => :ledge(index)
    else => @at.map(at => target_at(at, waterfall)) else :nothing
  }
}

pub fn target_at(at: Point, waterfall: Waterfall) -> Target {
  claim is_nearest(spans_of(waterfall.ledges), at, result.ledge_index(), waterfall.ledges.size)
  claim if result == :bare_rock { is_on_cliff(at) }

  if nearest_in_reach(at, waterfall) is some(index) {
    taken = waterfall.ledges[index].span
    handle = min(ledge_reach, taken.width() / 4)
    if at.x < taken.left.x + handle { return :ledge_end(index, taken.right) }
    if at.x > taken.right.x - handle { return :ledge_end(index, taken.left) }
    return :ledge(index)
  }

  if is_on_cliff(at) { return :bare_rock }
  if (at.y - lip.level).abs() <= lip_reach and lip.slot_at(at.x) is some(slot) {
    return :lip_slot(slot)
  }

  :nothing
}

fn nearest_in_reach(at: Point, waterfall: Waterfall) -> Size? {
  var nearest: Size? = none
  for index, ledge in waterfall.ledges {
    // It's the answer for the ledges so far.
    invariant is_nearest(spans_of(waterfall.ledges), at, nearest, index)

    x = at.x.clamp(ledge.span.left.x, ledge.span.right.x)
    if not is_within(ledge_reach, at, Point { x, y: ledge.span.y_at(x) }) { continue }
    if nearest is some(earlier)
        and waterfall.ledges[earlier].span.distance_squared(at) < ledge.span.distance_squared(at) {
      continue
    }

    nearest = index
  }

  nearest
}

// It's measured across and down, and not in a straight line.
fn is_within(most: Int, a: Point, b: Point) -> Bool {
  (a.x - b.x).abs() <= most and (a.y - b.y).abs() <= most
}

pub fn Hand.press(edit self, at: Point, tool: Tool, edit waterfall: Waterfall) {
  // It takes hold of the nearest ledge in reach, or if there's none, of one that it has just laid.
  spec before = spans_of((old waterfall).ledges)
  claim if @held() is some(index) {
    tool == :shape
      and index < waterfall.ledges.size
      and if index < before.size {
        spans_of(waterfall.ledges) == before and is_nearest(before, at, index, before.size)
      } else {
        spans_of(waterfall.ledges)[..index] == before and is_nearest(before, at, none, before.size)
      }
  }

  // Otherwise Mend takes back the nearest ledge in reach, or there's none, and no ledge changes.
  claim if @held() is none {
    (spans_of(waterfall.ledges) == before and is_nearest(before, at, none, before.size))
      or (tool == :mend and any index in 0..before.size {
        is_nearest(before, at, index, before.size)
          and spans_of(waterfall.ledges) == before[..index] + before[index + 1..]
      })
  }

  (@at, @grip) = (at, :empty)
  match target_at(at, waterfall) {
    :lip_slot(slot) => {
      for _ in 0..chips_per_blow { work_lip(slot, tool, edit waterfall) }
      @grip = :on_lip(tool, 0)
    }
    :ledge(index) | :ledge_end(index, _) if tool == :mend => waterfall.remove_ledge(index)
    :ledge(index) => @grip = :carrying(index, waterfall.ledges[index].span, at)
    :ledge_end(index, other_end) => @grip = :stretching(index, other_end)
    :bare_rock if tool == :shape => {
      if waterfall.add_ledge(span_around(at)) is some(index) { @grip = :placing(index, at) }
    }
    else => {}
  }
}

// A tap leaves a ledge that leans away from the middle of the cliff, where the far gardens are.
fn span_around(at: Point) -> Span {
  proved require is_on_cliff(at)

  tilt = if at.x < 0 { -700 } else { 700 }
  Span(Point { x: at.x - 4500, y: at.y - tilt }, Point { x: at.x + 4500, y: at.y + tilt })
}

fn work_lip(slot: SlotIndex, tool: Tool, edit waterfall: Waterfall) {
  if tool == :shape { waterfall.chip_lip(slot) } else { waterfall.mend_lip(slot) }
}

pub fn Hand.move_to(edit self, at: Point, edit waterfall: Waterfall) {
  proved require if @held() is some(index) { index < waterfall.ledges.size }
  claim @held() == old @held() and moves_only(@held(), old waterfall, waterfall)

  @at = at
  if @grip is :placing(index, pressed_at) and not is_within(tap_slack, at, pressed_at) {
    @grip = :stretching(index, pressed_at)
  }

  match @grip {
    :stretching(index, anchor) => waterfall.move_ledge(index, Span(anchor, at))
    :carrying(index, from, pressed_at) =>
      waterfall.move_ledge(index, from.shifted(at.x - pressed_at.x, at.y - pressed_at.y))
    else => {}
  }
}

pub fn Hand.release(edit self) { @grip = :empty }

// Call this at each tick, so that a hand that's held on the lip goes on working.
pub fn Hand.step(edit self, edit waterfall: Waterfall) {
  :on_lip(tool, ticks) = @grip else return
  @grip = :on_lip(tool, (ticks + 1) % ticks_per_chip)
  if ticks + 1 == ticks_per_chip and @target(waterfall) is :lip_slot(slot) {
    work_lip(slot, tool, edit waterfall)
  }
}
