import ./helpers/mazes { maze_spans }
import ./helpers/places { spans_in_centimeters }

fn headings_of(spans: [Span]) -> List<Heading> { headings(spans, joints.find(spans)) }

// The longest that any ledge's water runs, on average, in millimeters. It's here and not in
// helpers/, since `mean_runs` is private.
pub fn longest_mean_run(spans: [Span]) -> Int {
  mean_runs(spans, joints.find(spans).routes, headings_of(spans)).max() else 0
}

test "a maze's shelves are headed for its open end" {
  // Both ends of the first shelf lead to the second, so either will do for it.
  found = headings_of(maze_spans(:level))
  expect found[0] != :either and found[1..] == List.filled(13, Heading.only(:right))
}

test "with two open ends, each shelf is headed for the nearer" {
  expect headings_of(maze_spans(:both_ways))[1..5]
    == [:only(:right), :only(:left), :only(:right), :only(:left)]
}

test "a level ledge that only feeds a maze still pours from both ends" {
  spans = maze_spans(:level)[..13] + spans_in_centimeters([(-900, 2500, -100, 2500)])
  expect joints.find(spans).routes.get(End { ledge: 13, side: :right }) == 0
  expect headings_of(spans)[1] == :only(:right) and headings_of(spans)[13] == :either
}

test "neither a level row across the whole cliff nor a few shelves are backed up" {
  row = spans_in_centimeters(List.filled_by(14, k => (k * 685 - 4795, 3000, k * 685 - 4110, 3000)))
  expect headings_of(each(row, maze_spans(:level)[..5], [])).all(heading => heading == :either)
}

test "the run counts a ledge each time that the water comes back to it" {
  // On average, the water comes to the ledge that it starts on 4/3 times, and to the other 2/3.
  spans = spans_in_centimeters([(0, 3000, 600, 3000), (600, 3000, 1800, 3000)])
  runs = mean_runs(spans, joints.find(spans).routes, [:either, :either])
  expect (runs[0] - 16_000).abs() <= 1 and (runs[1] - 20_000).abs() <= 1
}
