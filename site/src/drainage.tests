// Fourteen shelves, each of which sends half of its water on to the next, and half a long way back.
pub type Maze = level | fanned | behind_a_slope | both_ways | rising

pub fn shelves(maze: Maze) -> List<Span> { joints.laid(List.filled_by(14, k => shelf(maze, k))) }

fn shelf(maze: Maze, k: Int) -> (Int, Int, Int, Int) {
  match maze {
    :level => (-200, 3000, 100 + k * 100, 3000)
    :fanned => (-200, 3000, 100 + k * 100, 3000 + k)
    :behind_a_slope if k == 0 => (-1200, 2900, 200, 3000)
    :behind_a_slope => (-800, 3000, 260 + k * 40, 3000)
    :both_ways if k == 0 => (-150, 3000, 150, 3000)
    :both_ways => (0, 3000, (k % 2 * 2 - 1) * (200 + k * 100), 3000)
    :rising => (-800 + k * 100, 3200 - k * 10, 800 + k * 100, 3200 - k * 10)
  }
}

fn headings_of(spans: [Span]) -> List<Heading> { headings(spans, joints.find(spans)) }

// The longest that any ledge's water runs, on average, in millimeters.
pub fn longest_mean_run(spans: [Span]) -> Int {
  mean_runs(spans, joints.find(spans).routes, headings_of(spans)).max() else 0
}

test "a maze's shelves are headed for its open end" {
  // Both ends of the first shelf lead to the second, so either will do for it.
  found = headings_of(shelves(:level))
  expect found[0] != :either and found[1..] == List.filled(13, Heading.only(:right))
}

test "with two open ends, each shelf is headed for the nearer" {
  expect headings_of(shelves(:both_ways))[1..5]
    == [:only(:right), :only(:left), :only(:right), :only(:left)]
}

test "a level ledge that only feeds a maze still pours from both ends" {
  spans = shelves(:level)[..13] + joints.laid([(-900, 2500, -100, 2500)])
  expect joints.find(spans).routes.get(End { ledge: 13, side: :right }) == 0
  expect headings_of(spans)[1] == :only(:right) and headings_of(spans)[13] == :either
}

test "neither a level row across the whole cliff nor a few shelves are backed up" {
  row = joints.laid(List.filled_by(14, k => (k * 685 - 4795, 3000, k * 685 - 4110, 3000)))
  expect headings_of(each(row, shelves(:level)[..5], [])).all(heading => heading == :either)
}

test "the run counts a ledge each time that the water comes back to it" {
  // On average, the water comes to the ledge that it starts on 4/3 times, and to the other 2/3.
  spans = joints.laid([(0, 3000, 600, 3000), (600, 3000, 1800, 3000)])
  runs = mean_runs(spans, joints.find(spans).routes, [:either, :either])
  expect (runs[0] - 16_000).abs() <= 1 and (runs[1] - 20_000).abs() <= 1
}
