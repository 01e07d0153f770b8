// How each garden grows on the water that's delivered to it, and wilts without it.
import shading { clamp, mix, saturate }
import ./ground { Deliveries, Garden, garden_count }

// The microliters a second that bring a garden to its full growth.
pub const thirst = 42_000

const seconds_to_grow: F32 = 14
const seconds_to_wilt: F32 = 50

// `counted` is the water that it has been credited with so far, and `inflow` is the recent rate, as
// a share of its thirst. `growth` runs from 0.0 to 1.0.
pub data Bed { counted: Size = 0, inflow: F32 = 0, growth: F32 = 0 }

pub fn Bed.is_in_bloom(self) -> Bool { @growth >= 0.9 }

pub type Gardens { beds: List<Bed> } where beds.size == garden_count

pub fn Gardens.new() -> Gardens { Gardens { beds: List.filled(garden_count, Bed {}) } }

pub fn Gardens.bed(self, garden: Garden) -> Bed { @beds[Int(garden)] }

// `seconds` is the time since the last call, which should be a small part of a second.
pub fn Gardens.grow(edit self, deliveries: Deliveries, seconds: F32) {
  for index, edit bed in @beds {
    arrived = deliveries.to_gardens[index] - bed.counted
    bed.counted += arrived
    bed.inflow = mix(bed.inflow, F32(arrived) / seconds / F32(thirst), seconds / 2)
    change = saturate(bed.inflow) - bed.growth
    bed.growth += clamp(change, -seconds / seconds_to_wilt, seconds / seconds_to_grow)
  }
}
