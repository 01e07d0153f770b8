// What the player can do to a world. `World.apply` carries each move out.
//
// A gesture runs from a press, through any pointing, until some other move comes. Undo takes back
// one change at a time, and a change is a whole gesture or a build.
import ./hand { Tool }
import ./layouts { Design }
import ./span { Point }
import ./world { World }

// - `may_add_work`: it may leave a notch or a ledge on a cliff that had none.
// - `ends_gesture`: it leaves the hand empty and no change under way, so the cliff can be kept.
pub table Move       | may_add_work: Bool | ends_gesture: Bool {
  point(Point)       | false              | false
  press(Point, Tool) | true               | false
  release            | false              | true
  leave              | false              | true
  build(Design)      | true               | true
  undo               | true               | true
}

// The moves to make when the player asks for this one. Undo lets go as a move of its own, so that a
// gesture that it takes back has been kept like any other. With nothing to take back, it doesn't
// even let go.
pub fn Move.parts(self, world: World) -> List<Move> {
  match self {
    :undo if world.can_undo() => [:release, :undo]
    :undo => []
    else => [self]
  }
}
