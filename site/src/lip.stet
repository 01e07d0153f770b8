// The lip of the cliff. Where it's smooth the river slips over as a veil of small drops. A notch
// draws the water to itself, and pours it in large ones.
import ./dice { Dice }
import ./drops { Coordinate, Drop, are_kept, most_water, total }
import ./spout { Spout }

// The microliters that the river brings at each tick, unless it's low.
pub const river_flow = 20_000

pub type Flow = Int where 1 <= it <= river_flow

// The lip is a row of slots. These sizes are in millimeters.
pub const slot_count = 29
pub const slot_width = 1500
pub const half_width = slot_count * slot_width / 2
pub const level = 17_000
pub const chip_depth = 200

pub const max_depth = 12

pub type SlotIndex = Int where 0 <= it < slot_count

// How many chips have been taken from a slot.
pub type Depth = Int where 0 <= it <= max_depth

pub type Depths = List<Depth> where it.size == slot_count

pub const smooth: Depths = List.filled(slot_count, 0)

// `hanging` is the water at each slot that's about to drip, and `brimming` is what was left over
// when the river was shared among them.
pub type Lip {
  pub readonly depths: List<Depth>,
  pub readonly hanging: List<Size>,
  pub readonly brimming: Size = 0,
} where depths.size == slot_count and hanging.size == slot_count

pub fn Lip.new(take depths: Depths = smooth) -> Lip {
  Lip { depths, hanging: List.filled(slot_count, 0) }
}

pub spec fn Lip.total(self) -> Int { @hanging.sum() + @brimming }

pub fn slot_at(x: Coordinate) -> SlotIndex? { SlotIndex.of((x + half_width).floor_div(slot_width)) }

pub fn middle_of(slot: SlotIndex) -> Int { slot * slot_width + slot_width / 2 - half_width }

// Deepens a notch by one chip. Its sides crumble too, so that it keeps the shape of a V.
pub fn Lip.chip(edit self, slot: SlotIndex) {
  claim @total() == old @total()

  depth = min(@depths[slot] + 1, max_depth)
  @depths[slot] = depth
  if slot > 0 { @depths[slot - 1] = max(@depths[slot - 1], depth / 2) }
  if slot < slot_count - 1 { @depths[slot + 1] = max(@depths[slot + 1], depth / 2) }
}

// Puts one chip back in this slot, and in those on either side.
pub fn Lip.mend(edit self, slot: SlotIndex) {
  claim @total() == old @total()

  for near in max(slot - 1, 0)..min(slot + 2, slot_count) {
    @depths[near] = max(@depths[near] - 1, 0)
  }
}

// Gives every slot its depth at once, which chips alone can't always do.
pub fn Lip.carve(edit self, take depths: Depths) { @depths = depths }

// The river is shared among the slots in proportion to this.
pub fn pull(depth: Depth) -> Int { 1 + 3 * depth * depth }

// The deepest notch pours from 19.4 m.
pub spec fn is_at_lip(drop: Drop) -> Bool { drop.x.abs() <= 21_750 and 17_000 <= drop.y < 19_500 }

// Lets one tick of the river over the edge.
pub fn Lip.pour(edit self, flow: Flow, edit falling: List<Drop>, edit dice: Dice) {
  proved require @total() + flow <= most_water
  claim @total() + total(falling) == old @total() + total(old falling) + flow
  claim are_kept(old falling, falling)
  claim every i in (old falling).size..falling.size { is_at_lip(falling[i]) }

  @brimming += flow
  (arrived, all_pull) = (@brimming, @depths.sum(pull))
  for slot in 0..slot_count {
    invariant @brimming * all_pull >= arrived * @depths[slot..].sum(pull)
    invariant @total() <= most_water

    share = arrived * pull(@depths[slot]) / all_pull
    @brimming -= share
    @hanging[slot] += share
    spout_at(slot, @depths[slot]).drip(edit @hanging[slot], edit falling, edit dice)
  }
}

fn spout_at(slot: SlotIndex, depth: Depth) -> Spout {
  Spout {
    x: middle_of(slot),
    y: level + depth * chip_depth,
    spread: slot_width / 2,
    usual_volume: 1600 + depth * 700,
  }
}
