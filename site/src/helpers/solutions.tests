// One way to win each challenge. Places are in meters.
import ../challenges { Challenge }
import ./places { Stroke }

// Where each notch is across the lip, and the ledges in the order that they're laid.
pub data Solution { notches: List<F64>, strokes: List<Stroke> }

// A ledge that no solution needs, and that's out of the way of their streams.
pub const spare: Stroke = ((-4.0, 65.0), (4.0, 65.0))

pub fn solution(challenge: Challenge) -> Solution {
  match challenge {
    :free_play => panic("Free play can't be won")
    :first_water => Solution { notches: [-15.0, 15.0, 0.0], strokes: [] }
    :far_corners => Solution {
      notches: [-18.0, 18.0],
      strokes: [
        ((-29.0, 34.0), (-14.0, 32.0)), ((29.0, 34.0), (14.0, 32.0)),
        ((-41.0, 50.0), (-27.0, 48.0)), ((41.0, 50.0), (27.0, 48.0)),
      ],
    }
    :gale => Solution {
      notches: [-21.0],
      strokes: [((-31.0, 40.0), (-15.0, 32.0)), ((-46.0, 52.0), (-30.0, 53.0))],
    }
    :drought => Solution {
      notches: [-15.0, 15.0],
      strokes: [
        ((-20.0, 32.0), (-11.0, 31.0)), ((20.0, 32.0), (11.0, 31.0)),
        ((-28.0, 58.0), (-17.0, 58.0)), ((28.0, 58.0), (17.0, 58.0)),
      ],
    }
    :hard_rock => Solution {
      notches: [],
      strokes: [
        ((-8.0, 24.0), (8.0, 26.0)), ((-23.0, 27.0), (-8.0, 24.0)), ((23.0, 27.0), (8.0, 24.0)),
        ((0.0, 48.0), (13.0, 45.0)), ((-29.0, 48.0), (-20.0, 47.0)), ((29.0, 48.0), (20.0, 47.0)),
      ],
    }
    :whole_oasis => Solution {
      notches: [-19.5, 19.5],
      strokes: [
        ((-28.0, 38.0), (-15.0, 38.0)), ((28.0, 38.0), (15.0, 38.0)),
        ((-42.0, 56.0), (-28.0, 56.0)), ((42.0, 56.0), (28.0, 56.0)),
        ((-17.0, 58.0), (-5.0, 58.0)), ((4.0, 63.0), (15.0, 64.0)),
      ],
    }
  }
}
