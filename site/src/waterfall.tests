import ./helpers/mazes { Maze, endless_stair, maze_spans }
import ./helpers/places { spans_in_centimeters }
import ./helpers/worlds { held_on }
import ./lip { river_flow }

fn run_for(edit waterfall: Waterfall, seconds: Int) {
  for _ in 0..seconds * 60 { waterfall.step(0) }
}

// The share of the river that reaches the gardens, once the fall has settled.
fn percent_delivered(take waterfall: Waterfall) -> Int {
  run_for(edit waterfall, 25)
  before = waterfall.deliveries.to_gardens.sum()
  run_for(edit waterfall, 5)
  (waterfall.deliveries.to_gardens.sum() - before) * 100 / (300 * river_flow)
}

fn notched() -> Waterfall {
  var waterfall = Waterfall(1)
  for _ in 0..12 { waterfall.chip_lip(14) }
  waterfall
}

// Ledges that pass the stream to and fro, so that it never falls far.
fn terraced() -> Waterfall {
  var waterfall = notched()
  for (from, to, y) in [(-3, 2, 31), (6, 0, 44), (-4, 1, 57), (5, 0, 70)] {
    _ = waterfall.add_ledge(
      Span(Point { x: from * 1000, y: y * 1000 }, Point { x: to * 1000, y: y * 1000 + 1000 })
    )
  }

  waterfall
}

// Follows one small drop from halfway down the cliff.
fn does_droplet_arrive(take air: Air) -> Bool {
  var drop = Drop { y: 45_000, speed_y: 10_000, volume: 1200 }, dice = Dice(1)
  while drop.y < ground.level_at(drop.x) {
    drop.fall(0, edit dice)
    drop = dried(drop, edit air, edit dice) else return false
  }

  true
}

test "left alone, the river vanishes on its way down" {
  var waterfall = Waterfall(1)
  run_for(edit waterfall, 20)
  expect waterfall.deliveries == Deliveries()
  expect waterfall.drops.any(drop => drop.y > 45_000)
}

test "a notch gets some of the river down, and ledges get most of it" {
  expect 10 < percent_delivered(notched()) < 40
  expect percent_delivered(terraced()) > 60
}

test "the first drops make a damp corridor that protects those that follow" {
  var waterfall = notched()
  expect not does_droplet_arrive(waterfall.air)
  run_for(edit waterfall, 20)
  expect does_droplet_arrive(waterfall.air)
  expect waterfall.air.humidity(cell_at(0, 60_000)) > 60
  expect waterfall.air.humidity(cell_at(15_000, 60_000)) == 0
}

test "a tick shatters a drop that it carries past the limit, and no other" {
  // This drop is 20 mm wide, so its limit is 16 m/s. It gains about 5 cm/s in the tick.
  (speed_y, pieces) = each((15_900, 1), (15_990, 20))
  var waterfall = Waterfall(1)
  waterfall.drops.push(Drop { y: 50_000, speed_y, volume: 8500 })
  waterfall.supplied += 8500
  waterfall.step(0)
  fallen = waterfall.drops.filter(drop => drop.y > 50_000)
  expect fallen.size == pieces and 8485 <= fallen.sum(drop => drop.volume) <= 8486
}

test "a ledge that's taken away spills its water" {
  var waterfall = terraced()
  run_for(edit waterfall, 3)
  count = waterfall.drops.size
  waterfall.remove_ledge(0)
  expect waterfall.drops.size > count + 20
  expect waterfall.drops[count..].all(drop => 31_000 <= drop.y <= 32_000)
}

test "no drop slips through a ledge, however it's tilted" {
  var waterfall = Waterfall(1)
  rise = each(-8000, 0, 8000)
  span = Span(Point { x: -8000, y: 32_000 + rise }, Point { x: 8000, y: 32_000 - rise })
  _ = waterfall.add_ledge(span)
  run_for(edit waterfall, 3)
  expect not waterfall.drops.any(drop => drop.x.abs() < 6000 and drop.y > span.y_at(drop.x))
}

test "a stream throws up fine droplets where it strikes a ledge" {
  var waterfall = terraced()
  run_for(edit waterfall, 2)
  rising = waterfall.drops.filter(drop => drop.speed_y < 0)
  expect rising.size > 10
  expect rising.all(drop => drop.volume < 600 and 28_000 < drop.y < 32_000)
}

// The drop falls about 30 cm in the tick, and the river hasn't got this far.
fn after_a_fast_drop(ledges: [(Int, Int, Int, Int)]) -> Waterfall {
  var waterfall = Waterfall(1)
  for span in spans_in_centimeters(ledges) { _ = waterfall.add_ledge(span) }
  waterfall.drops.push(Drop { y: 49_990, speed_y: 18_000, volume: 3000 })
  waterfall.supplied += 3000
  waterfall.step(0)
  waterfall
}

test "a drop that crosses two ledges in one tick lands on the upper one, and splashes from it" {
  upper = (-800, 4600, 800, 5400)
  lower = (-800, 5420, 800, 4620)
  (ledges, index) = each(([upper, lower], 0), ([lower, upper], 1))
  waterfall = after_a_fast_drop(ledges)
  expect held_on(waterfall.ledges[index]) == 2940 and held_on(waterfall.ledges[1 - index]) == 0
  expect waterfall.drops.count(drop => 49_990 < drop.y < 50_010) == 1
}

test "where two ledges are equally high, the first to be laid takes the drop" {
  waterfall = after_a_fast_drop([(-800, 5000, 300, 5000), (-300, 5000, 800, 5000)])
  expect waterfall.ledges.map(held_on) == [2940, 0]
}

test "the water from a ledge that's taken away lands on the one that lay just under it" {
  var waterfall = Waterfall(1)
  lower = each((3000, 3000, 4600, 4600), (3000, 3020, 4600, 4620))
  for span in spans_in_centimeters([(3200, 3200, 4000, 4000), lower]) {
    _ = waterfall.add_ledge(span)
  }

  waterfall.ledges[0].gather(35_000, 1_000_000)
  waterfall.supplied += 1_000_000
  waterfall.remove_ledge(0)
  for _ in 0..20 { waterfall.fly(0) }
  expect held_on(waterfall.ledges[0]) > 900_000
  expect waterfall.drops.all(drop => drop.y < waterfall.ledges[0].span.y_at(drop.x))
}

test "a drop that comes down on the peak of a roof doesn't slip between its two ledges" {
  // It meets the left slope, and ends the tick under the right one.
  var waterfall = Waterfall(1)
  for span in spans_in_centimeters([(-800, 5400, 0, 5000), (0, 5000, 800, 5400)]) {
    _ = waterfall.add_ledge(span)
  }

  waterfall.drops.push(Drop { x: -20, y: 50_000, speed_x: 2000, speed_y: 9000, volume: 3000 })
  waterfall.supplied += 3000
  waterfall.step(0)
  expect waterfall.ledges.map(held_on) == [2940, 0]
  expect waterfall.drops.all(drop => drop.y < 50_000)
}

test "a drop that blows against a terrace's wall runs to the sand, and doesn't leap to the soil" {
  // The Jacarandas' wall is at 38.5 m, and their soil is five meters above this drop.
  var waterfall = Waterfall(1)
  waterfall.drops.push(Drop { x: 38_490, y: 84_500, speed_x: 2000, speed_y: 9000, volume: 3000 })
  waterfall.supplied += 3000
  waterfall.step(0)
  expect waterfall.deliveries.to_gardens.sum() == 0 and waterfall.deliveries.to_sand == 3000
  expect waterfall.drops.all(drop => drop.y < 20_000)
}

test "water that crosses a joint arrives where the end touches, and is shared like any other" {
  // The floor is 12 m wide, so each of its parts is a meter. It slopes by 4%.
  (x, part) = each((-30, 0), (50, 0), (450, 4), (1050, 10))
  var waterfall = Waterfall(1)
  for span in spans_in_centimeters([(x - 400, 2600, x, 3000), (0, 3000, 1200, 3048)]) {
    _ = waterfall.add_ledge(span)
  }

  waterfall.ledges[0].rightward[11] = 1000
  waterfall.supplied += 1000
  waterfall.pour_from(End { ledge: 0, side: :right })
  expect waterfall.ledges.map(held_on) == [0, 1000]
  expect waterfall.ledges[1].rightward[part] == 700 and waterfall.ledges[1].leftward[part] == 300
}

// ## Heaps of ledges

// In steps of 15 cm, and in so small a space that many ends touch. The river doesn't reach it.
type Across = Int where 0 <= it <= 24
type Down = Int where 0 <= it <= 12
type Tangle = List<(Across, Down, Across, Down)> where 2 <= it.size <= max_ledges

fn heaped(tangle: Tangle) -> List<Span> {
  tangle.map(
    ((x, left_y, extra_width, right_y)) => Span(
      Point { x: 36_000 + x * 150, y: 24_000 + left_y * 150 },
      Point { x: 39_000 + (x + extra_width) * 150, y: 24_000 + right_y * 150 },
    )
  )
}

// Each ledge has five liters on it.
fn soaked(spans: [Span]) -> Waterfall {
  var waterfall = Waterfall(1)
  for index, span in spans {
    _ = waterfall.add_ledge(span)
    waterfall.ledges[index].gather(span.left.x + span.width() / 2, 5_000_000)
    waterfall.supplied += 5_000_000
  }

  waterfall
}

fn are_close(a: Point, b: Point, reach: Int) -> Bool {
  (a.x - b.x).pow(2) + (a.y - b.y).pow(2) <= reach * reach
}

// Whether this ledge touches the end and could carry its water lower, without making a V. It walks
// along the top in steps, and so it misses a touch that's in the last millimeter of reach.
fn could_carry_on(span: Span, end: Point) -> Bool {
  low_end = if span.left.y > span.right.y { span.left } else { span.right }
  if low_end.y <= end.y or are_close(low_end, end, 600) { return false }
  for x in max(span.left.x, end.x - 600)..=min(span.right.x, end.x + 600) by 10 {
    if are_close(Point { x, y: span.y_at(x) }, end, 599) { return true }
  }

  false
}

test "no water falls from an end while a ledge that it touches could carry it lower" (
  tangle: Tangle,
) {
  spans = heaped(tangle)
  var free_ends = List<Point>()
  for span in spans {
    for end in [span.left, span.right] {
      if not spans.any(other => other != span and could_carry_on(other, end)) {
        free_ends.push(end)
      }
    }
  }

  // The drops aren't moved, so each is where it started.
  var waterfall = soaked(spans)
  for _ in 0..60 { waterfall.pour() }
  for drop in waterfall.drops.filter(drop => drop.x > 30_000) {
    expect free_ends.any(end => (drop.x - end.x).abs() <= 450 and 0 <= drop.y - end.y < 100)
  }
}

// In millimeters, worked out in floating point.
fn distance_to(span: Span, at: Point) -> F64 {
  (x, y) = (F64(at.x - span.left.x), F64(at.y - span.left.y))
  (width, descent) = (F64(span.right.x - span.left.x), F64(span.right.y - span.left.y))
  along = ((x * width + y * descent) / (width * width + descent * descent)).clamp(0.0, 1.0)
  ((x - along * width).powi(2) + (y - along * descent).powi(2)).sqrt()
}

// The ends that get half of the ledge's water or more. One that isn't level has just its low end.
fn main_sides(span: Span) -> List<Side> {
  if (span.right.y - span.left.y).abs() * 100 < span.width() { return [:left, :right] }
  [if span.left.y > span.right.y { :left } else { :right }]
}

// Whether water could still get clear of both ledges if the end were joined to the other.
fn has_way_out(spans: [Span], take routes: Routes, end: End, other: Size) -> Bool {
  routes[end] = other
  var reached = Set.of([end.ledge, other])
  for _ in spans {
    for ledge, span in spans {
      if not reached.has(ledge) { continue }
      for side in main_sides(span) {
        _ = reached.add(routes.get(End { ledge, side }) else return true)
      }
    }
  }

  false
}

test "an end passes over a ledge that it touches only for a nearer one, a V or a ring" (
  tangle: Tangle,
) {
  spans = heaped(tangle)
  network = joints.find(spans)
  for ledge, own in spans {
    for side in Side.all {
      (end, at) = (End { ledge, side }, own.end(side))
      joined_at = network.joints.get(end).map(onto => distance_to(spans[onto], at)) else 600.0
      for other, span in spans {
        if other == ledge or distance_to(span, at) > joined_at - 1.0 { continue }
        is_v = main_sides(own) == [side]
          and main_sides(span) is [low]
          and are_close(span.end(low), at, 600)
        expect is_v or not has_way_out(spans, network.routes, end, other)
      }
    }
  }
}

// Whether nine tenths of the water gets below the ledges in time.
fn does_drain(spans: [Span], seconds: Int = 30) -> Bool {
  var waterfall = soaked(spans)
  for _ in 0..seconds {
    run_for(edit waterfall, 1)
    held = waterfall.ledges.sum(held_on)
    among = waterfall.drops.filter(drop => drop.x > 30_000 and drop.y < 27_000)
    if held + among.sum(drop => drop.volume) < spans.size * 500_000 { return true }
  }

  false
}

test "no heap of ledges traps water" (tangle: Tangle) {
  set_time_limit(2m)
  spans = heaped(tangle)

  // Water may run for 400 m before it's backed up. It goes at 7 m/s or more, and nine tenths of it
  // is out in about 2.3 times the average.
  run = min(drainage.longest_mean_run(spans), 400_000)
  expect does_drain(spans, seconds: max(30, run / 2500))
}

test "nor do six shelves in one place, which are just too few to be backed up" {
  spans = heaped(List.filled(6, (0, 0, 0, 0)))
  expect soaked(spans).ledges.all(ledge => ledge.heading == :either)
  expect does_drain(spans, seconds: 45)
}

test "nor does a stair that would lift water and drop it back where it began" {
  expect does_drain(spans_in_centimeters(endless_stair))
}

// ## Long shelves under a running stream

// The liters on the ledges after each quarter of a minute under a full notch.
fn liters_held(spans: [Span], quarters: Int) -> List<Int> {
  var waterfall = notched(), liters = List<Int>()
  for span in spans { _ = waterfall.add_ledge(span) }
  for _ in 0..quarters {
    run_for(edit waterfall, 15)
    liters.push(waterfall.ledges.sum(held_on) / 1_000_000)
  }

  liters
}

test "under a running stream, the water on a maze of level shelves levels off" {
  set_time_limit(2m)

  // The river brings 18 liters in each quarter.
  liters = liters_held(maze_spans(each(Maze.all)), 3)
  expect liters[2] == liters[1] <= 5
}

test "and the stream comes out at the far end, and the shelves drain when it stops" {
  set_time_limit(1m)
  var waterfall = notched()
  for span in maze_spans(:level) { _ = waterfall.add_ledge(span) }
  run_for(edit waterfall, 15)

  // The notch's sides drip past the shelves, but in smaller drops than these.
  pouring = waterfall.drops.filter(drop => drop.volume > 9000 and drop.y > 31_000)
  expect pouring.size > 50 and pouring.all(drop => drop.x > 14_000)

  for index, span in maze_spans(:level) { waterfall.move_ledge(index, span.shifted(30_000, 0)) }

  run_for(edit waterfall, 10)
  expect waterfall.ledges.sum(held_on) < 50_000
}

test "a maze that's taken apart shares its water by its tilt again" {
  var waterfall = Waterfall(1)
  for span in maze_spans(:level) { _ = waterfall.add_ledge(span) }
  expect waterfall.ledges[1].heading == :only(:right)
  for _ in 0..12 { waterfall.remove_ledge(1) }
  expect waterfall.ledges.all(ledge => ledge.heading == :either)
}

// Shelves up to 16 m long that overlap under the notch. Most are nearly level, and there are few
// heights, so that one end often touches many of them.
type Meters = Int where 0 <= it <= 13
type Height = Int where 0 <= it <= 2
type Tilt = level | under_a_percent | by_a_percent | by_a_tenth
data Shelf { start: Meters, extra_width: Meters, height: Height, tilt: Tilt, leans_left: Bool }
type Shelves = List<Shelf> where 10 <= it.size <= max_ledges

fn span_of(shelf: Shelf) -> Span {
  width = 3000 + shelf.extra_width * 1000
  descent = match shelf.tilt {
    :level => 0
    :under_a_percent => width / 200
    :by_a_percent => width / 100
    :by_a_tenth => width / 10
  }

  left = Point { x: -2500 - shelf.start * 500, y: 24_000 + shelf.height * 150 }
  right_y = if shelf.leans_left { left.y - descent } else { left.y + descent }
  Span(left, Point { x: left.x + width, y: right_y })
}

// Whether the shelves come to let go of all but a twentieth of the stream, while they and the air
// around them hold less than a minute of it.
fn does_level_off(spans: [Span]) -> Bool {
  var waterfall = notched(), held = 0
  for span in spans { _ = waterfall.add_ledge(span) }
  while held < 3600 * river_flow {
    for _ in 0..240 {
      waterfall.step(0)

      // To save time, what has fallen clear of the shelves is delivered at once.
      for drop in waterfall.drops.filter(drop => drop.y > 27_000) {
        waterfall.deliveries.receive(drop.x, drop.volume)
      }

      waterfall.drops.retain(drop => drop.y <= 27_000)
    }

    now = waterfall.ledges.sum(held_on) + waterfall.drops.sum(drop => drop.volume)
    if now - held < 240 * river_flow / 20 { return true }
    held = now
  }

  false
}

test "the water levels off on any stack of long shelves" (shelves: Shelves) {
  set_time_limit(3m)
  expect does_level_off(shelves.map(span_of))
}
