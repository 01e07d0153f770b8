// A ledge catches spray, runs it along as a film, and pours it off as large, slow drops.
import ./air { Air, cell_at }
import ./dice { Dice }
import ./drops { Coordinate, Drop, Percent, are_kept, most_water, total }
import ./span { Point, Side, Span }
import ./spout { Spout }

pub const part_count = 12

type Part = Int where 0 <= it < part_count

// The water on each part of a ledge, from left to right.
pub type Film = List<Size> where it.size == part_count

// A ledge shares its water between its ends by its tilt, unless it's backed up (drainage.stet).
pub type Heading = either | only(Side)

// A ledge that's nearly level pours from both ends, so it keeps a film running each way.
pub data Ledge {
  span: Span,
  heading: Heading = :either,
  leftward: Film = List.filled(part_count, 0),
  rightward: Film = List.filled(part_count, 0),
}

pub spec fn Ledge.total(self) -> Int { @leftward.sum() + @rightward.sum() }

// The water that has run all the way to this end.
pub spec fn Ledge.waiting_at(self, side: Side) -> Int {
  if side == :left { @leftward[0] } else { @rightward[part_count - 1] }
}

// How much of what a ledge catches runs to this end.
pub fn share_toward(span: Span, side: Side, heading: Heading = :either) -> Percent {
  // An end gets less than half only if it's the high end of a slope of 1% or more.
  spec rise = max(span.left.y, span.right.y) - span.end(side).y
  claim if heading == :either { (result < 50) == (rise * 100 >= span.right.x - span.left.x) }
  claim if heading is :only(way) {
    result == if way == side { 100 } else { 0 }
  }

  rightward = match heading {
    :either => (50 + span.slope() * 5).clamp(0, 100)
    :only(:left) => 0
    :only(:right) => 100
  }

  if side == :right { rightward } else { 100 - rightward }
}

pub fn Ledge.gather(edit self, x: Coordinate, volume: Size) {
  proved require @total() + volume <= most_water
  claim @total() == old @total() + volume

  // Each end gets its share, to within a microliter.
  spec due = volume * share_toward(old @span, :right, heading: old @heading)
  claim ((@rightward.sum() - (old @rightward).sum()) * 100 - due).abs() < 100

  part = ((x - @span.left.x) * part_count / @span.width()).clamp(0, part_count - 1)
  going_right = volume * share_toward(@span, :right, heading: @heading) / 100
  @rightward[part] += going_right
  @leftward[part] += volume - going_right
}

// Runs the water on for one tick.
pub fn Ledge.run(edit self) {
  proved require @total() <= most_water
  claim @total() == old @total()

  ticks_to_cross = 1 + @span.width() / 2000
  for part in 1..part_count {
    seep(edit @leftward, part, part - 1, ticks_to_cross)
    seep(edit @rightward, part_count - 1 - part, part_count - part, ticks_to_cross)
  }
}

fn seep(edit film: Film, from: Part, to: Part, ticks_to_cross: Int) {
  proved require ticks_to_cross > 0 and film.sum() <= most_water
  claim film.sum() == (old film).sum()

  moved = film[from].ceil_div(ticks_to_cross)
  film[from] -= moved
  film[to] += moved
}

// Takes away the water that has reached this end, and returns its volume.
pub fn Ledge.drain(edit self, side: Side) -> Size {
  claim @total() + result == old @total()
  claim result == old @waiting_at(side) and @waiting_at(side) == 0

  match side {
    :left => replace(edit @leftward[0], 0)
    :right => replace(edit @rightward[part_count - 1], 0)
  }
}

pub spec fn is_leaving(drop: Drop, end: Point) -> Bool {
  (drop.x - end.x).abs() <= 450 and 0 <= drop.y - end.y < 100
}

// Pours the water that has reached this end into the air.
pub fn Ledge.drip(edit self, side: Side, edit falling: List<Drop>, edit dice: Dice) {
  claim @total() + total(falling) == old @total() + total(old falling)
  claim are_kept(old falling, falling)
  claim @waiting_at(side) < 21_000
  claim every i in (old falling).size..falling.size { is_leaving(falling[i], @span.end(side)) }

  spout = spout_beyond(@span, side)
  match side {
    :left => spout.drip(edit @leftward[0], edit falling, edit dice)
    :right => spout.drip(edit @rightward[part_count - 1], edit falling, edit dice)
  }
}

// Drops start clear of the end, so that they don't land on the ledge that they've just left.
pub fn spout_beyond(span: Span, side: Side) -> Spout {
  (end, outward) = (span.end(side), if side == :left { -1 } else { 1 })
  Spout {
    x: end.x + outward * 250,
    y: end.y,
    spread: 200,
    speed_x: outward * 1200,
    usual_volume: 14_000,
  }
}

// The rock is hot, so a long ledge isn't a free way to carry water.
pub fn Ledge.dry(edit self, edit air: Air) {
  proved require @total() + air.total() <= most_water
  claim @total() + air.total() == old @total() + (old air).total()

  for part in 0..part_count {
    at = middle_of(@span, part)
    cell = cell_at(at.x, at.y)
    thirst = @span.width() * (100 - air.humidity(cell)) / 200_000
    (from_left, from_right) = (min(thirst, @leftward[part]), min(thirst, @rightward[part]))
    @leftward[part] -= from_left
    @rightward[part] -= from_right
    air.dampen(cell, from_left + from_right)
  }
}

pub spec fn is_resting_on(drop: Drop, span: Span) -> Bool {
  span.left.x <= drop.x <= span.right.x and drop.y == span.y_at(drop.x) - 1
}

// Lets all of its water fall.
pub fn Ledge.spill(self, edit falling: List<Drop>, edit dice: Dice) {
  claim total(falling) == total(old falling) + @total()
  claim are_kept(old falling, falling)
  claim every i in (old falling).size..falling.size { is_resting_on(falling[i], @span) }

  for part in 0..part_count {
    at = middle_of(@span, part)
    var water = @leftward[part] + @rightward[part]
    spec goal = total(falling) + water
    while water > 0 {
      invariant water >= 0 and total(falling) + water == goal

      volume = min(water, 1000 + dice.below(4000))
      x = (at.x + dice.within(600)).clamp(@span.left.x, @span.right.x)
      falling.push(Drop { x, y: @span.y_at(x) - 1, volume, look: u8(dice.below(256)) })
      water -= volume
    }
  }
}

fn middle_of(span: Span, part: Part) -> Point {
  x = span.left.x + span.width() * (2 * part + 1) / (2 * part_count)
  Point { x, y: span.y_at(x) }
}
