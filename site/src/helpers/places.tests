// Places on the cliff, as the tests write them. They're in meters unless a name says otherwise.
import ../span { Point, Span }

// Across from the lip's middle, and down from the top of the world.
pub type Place = (F64, F64)

// A drag from the first place to the second.
pub type Stroke = (Place, Place)

pub fn at_meters(x: F64, y: F64) -> Point { Point { x: millimeters(x), y: millimeters(y) } }

fn millimeters(meters: F64) -> Int {
  (meters * 1000.0).round().to_int() else panic("not a number")
}

// Each has the x and y of a ledge's two ends.
pub fn spans_in_centimeters(ledges: [(Int, Int, Int, Int)]) -> List<Span> {
  ledges.map(
    ((x, y, to_x, to_y)) => Span(
      Point { x: x * 10, y: y * 10 },
      Point { x: to_x * 10, y: to_y * 10 },
    )
  )
}
