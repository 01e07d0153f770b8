// What one tick may do to the drops, from start to finish. Waterfall.step is proved to keep to
// this, and none of it runs.
import ./breakup { are_shattered }
import ./drops { Drop, are_kept }
import ./joints { End, Routes }
import ./ledge { is_leaving }
import ./lip { is_at_lip }
import ./span { Point, Span }
import ./ground

// The most microliters that the air takes from a drop in one tick.
const most_vapor = 19

// Drops are poured, then each one flies, and then those that are past the limit shatter. Every drop
// is accounted for at each stage, so there's nowhere else for one to be divided.
pub spec fn is_lawful(before: [Drop], after: [Drop], spans: [Span], joints: Routes) -> Bool {
  opaque
  any poured: List<Drop> {
    are_poured(before, poured, spans, joints) and any flown: List<Drop> {
      are_flown(poured, flown, spans) and are_shattered(flown, after)
    }
  }
}

// The drops that were falling are as they were, and each new one is at the lip or at an end that
// has no joint.
pub spec fn are_poured(before: [Drop], after: [Drop], spans: [Span], joints: Routes) -> Bool {
  are_kept(before, after) and every i in before.size..after.size {
    is_at_lip(after[i]) or any end: End {
      end.ledge < spans.size
        and not joints.has(end)
        and is_leaving(after[i], spans[end.ledge].end(end.side))
    }
  }
}

// `moved` is the drop once it has moved, and `rest` is what then stays in the air.
pub data Flight { start: Drop, moved: Drop, rest: Drop? }

// Each drop leaves one drop or none.
pub spec fn are_flown(before: [Drop], after: [Drop], spans: [Span]) -> Bool {
  opaque
  any flights: List<Flight> {
    before == flights.map(flight => flight.start)
      and after == flights.filter_map(flight => flight.rest)
      and every flight in flights { flight.is_lawful(spans) }
  }
}

// A drop that hits nothing stays whole, but for its vapor. One that lands leaves at most a splash,
// and neither goes through a ledge or the ground.
pub spec fn Flight.is_lawful(self, spans: [Span]) -> Bool {
  opaque
  is_on_ledge = any span in spans { span.is_crossed(place(@start), place(@moved)) }
  has_landed = is_on_ledge or @moved.y >= ground.level_at(@moved.x)
  has_moved(@start, @moved)
    and (has_landed or @moved.volume - most_vapor <= (@rest?.volume else 0))
    and if @rest is some(rest) {
      rest.y < ground.level_at(rest.x)
        and (is_on_ledge or rest.y >= min(@start.y, @moved.y))
        and (every span in spans { not span.is_crossed(place(@start), place(rest)) })
        and if has_landed {
          rest.x == @moved.x and rest.volume * 50 <= @moved.volume
        } else {
          rest == Drop { ..@moved, volume: rest.volume } and rest.volume <= @moved.volume
        }
    }
}

spec fn place(drop: Drop) -> Point { Point { x: drop.x, y: drop.y } }

// It's as large as it was, and has gone as far as its speed takes it in a sixtieth of a second.
spec fn has_moved(start: Drop, moved: Drop) -> Bool {
  moved.volume == start.volume
    and moved.x == (start.x + moved.speed_x / 60).clamp(-200_000, 200_000)
    and moved.y == (start.y + moved.speed_y / 60).clamp(-200_000, 200_000)
}
