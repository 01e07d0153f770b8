// Gestures for a test to generate, and how a world performs them.
import ../hand { Tool }
import ../layouts { Layout }
import ../lip
import ../moves { Move }
import ../span { Point, Span }
import ../world { World }

// Few places, three meters apart, so that a press often finds a ledge that an earlier one laid.
pub type Column = Int where -18 <= it <= 18
pub type Row = Int where -10 <= it <= 14
pub type Gesture = drag(Column, Row, Column, Row, Tool) | other(Move) | best(lip.Depth, Column, Row)

pub fn grid_point(column: Column, row: Row) -> Point {
  Point { x: column * 3000, y: 35_000 + row * 3000 }
}

// How many ticks pass after a gesture: enough for the river to reach a ledge, or none at all.
pub table Pause  | ticks: Int {
  within_a_frame | 0
  brief          | 1
  long           | 45
}

pub type Play = List<(Gesture, Pause)> where it.size <= 24

pub fn perform(edit world: World, gesture: Gesture) {
  match gesture {
    :drag(column, row, to_column, to_row, tool) => {
      world.apply(:press(grid_point(column, row), tool))
      world.apply(:point(grid_point(to_column, to_row)))
    }
    :other(move) => world.apply(move)

    // A whole Layout can't be generated, so this one has a level lip and a pile of 14 ledges.
    :best(depth, column, row) => {
      spans = List.filled_by(14, k => Span(grid_point(column, row), grid_point(k - 7, k)))
      world.apply(:build(:best(Layout { depths: List.filled(29, depth), spans })))
    }
  }
}
