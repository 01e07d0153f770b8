// Ledges that would hold their water for long, if nothing led it out. Sizes are in centimeters.
import ../span { Span }
import ./places { spans_in_centimeters }

// Fourteen shelves, each of which sends half of its water on to the next, and half a long way back.
pub type Maze = level | fanned | behind_a_slope | both_ways | rising

pub fn maze_spans(maze: Maze) -> List<Span> {
  spans_in_centimeters(List.filled_by(14, k => shelf(maze, k)))
}

fn shelf(maze: Maze, k: Int) -> (Int, Int, Int, Int) {
  match maze {
    :level => (-200, 3000, 100 + k * 100, 3000)
    :fanned => (-200, 3000, 100 + k * 100, 3000 + k)
    :behind_a_slope if k == 0 => (-1200, 2900, 200, 3000)
    :behind_a_slope => (-800, 3000, 260 + k * 40, 3000)
    :both_ways if k == 0 => (-150, 3000, 150, 3000)
    :both_ways => (0, 3000, (k % 2 * 2 - 1) * (200 + k * 100), 3000)
    :rising => (-800 + k * 100, 3200 - k * 10, 800 + k * 100, 3200 - k * 10)
  }
}

// Each joint lifts the water half a meter, and the last ledge drops it back on the first.
pub const endless_stair: List<(Int, Int, Int, Int)> = [
  (3600, 2500, 4400, 2580),
  (4150, 2500, 4450, 2530),
  (4200, 2450, 4500, 2480),
  (4250, 2400, 4550, 2430),
  (4550, 2380, 3900, 2445),
]
