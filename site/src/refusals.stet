// Why a press with Shape can do nothing.
import ./camera
import ./ground
import ./hand { target_at }
import ./scene/cliff
import ./span { Point }
import ./waterfall { Waterfall }

pub table Refusal | reason: Str {
  no_ledges_left  | "There are no ledges left."
  hard_lip        | "This lip is too hard to chip."
  weak_rock       | "That rock can't bear a ledge. The outlined rock can."
}

// It's none if the press can do something, or isn't on rock.
pub fn refusal_at(at: Point, waterfall: Waterfall) -> Refusal? {
  match target_at(at, waterfall) {
    :bare_rock if waterfall.ledges.size == waterfall.challenge.ledges => Refusal.no_ledges_left
    :lip_slot(_) if waterfall.challenge.has_hard_lip() => Refusal.hard_lip
    :nothing if at.y < ground.level_at(at.x) and cliff.covers(camera.place_of(at)) =>
      Refusal.weak_rock
    else => none
  }
}
