// Whole designs for the cliff.
import json { Json }
import ./lip { Depths, SlotIndex, max_depth, slot_count }
import ./span { Point, Span }
import ./waterfall { Waterfall, max_ledges, spans_of }

// All that the player has shaped, with none of the water. The spans are in the order that their
// ledges were laid.
pub data Layout { depths: Depths, spans: List<Span> } where spans.size <= max_ledges
pub Layout is Json { is_saved = true }

pub fn Layout.bare() -> Layout { Layout { depths: lip.smooth, spans: [] } }

pub fn Layout.new(waterfall: Waterfall) -> Layout {
  claim result.depths == waterfall.lip.depths and result.spans == spans_of(waterfall.ledges)

  Layout { depths: waterfall.lip.depths, spans: spans_of(waterfall.ledges) }
}

// What Clear, Example and Best build.
pub type Design = bare | example | best(Layout)

// It starts from the bare cliff, so the water falls from every ledge, even one that's laid again
// in the same place.
pub fn build_spilling_water(edit waterfall: Waterfall, design: Design) {
  claim if design is :best(layout) and waterfall.challenge.allows(layout) {
    Layout(waterfall) == layout
  }

  clear(edit waterfall)
  match design {
    :bare => {}
    :example => add_example(edit waterfall)
    :best(layout) => add_layout(edit waterfall, layout)
  }
}

// This is for Undo. A ledge that's already in place keeps its water.
pub fn restore_keeping_water(edit waterfall: Waterfall, layout: Layout) {
  proved require waterfall.challenge.allows(layout)
  claim Layout(waterfall) == layout

  waterfall.carve_lip(layout.depths)
  waterfall.relay_ledges(layout.spans)
}

// Mends the lip and removes every ledge.
fn clear(edit waterfall: Waterfall) {
  claim waterfall.ledges.is_empty()

  for index in reverse 0..waterfall.ledges.size { waterfall.remove_ledge(index) }
  for slot in 0..slot_count {
    for _ in 0..max_depth { waterfall.mend_lip(slot) }
  }
}

fn add_layout(edit waterfall: Waterfall, layout: Layout) {
  proved require waterfall.ledges.is_empty()
  claim if waterfall.challenge.allows(layout) { Layout(waterfall) == layout }

  waterfall.carve_lip(layout.depths)
  for laid, span in layout.spans {
    invariant if waterfall.challenge.allows(layout) {
      waterfall.lip.depths == layout.depths and spans_of(waterfall.ledges) == layout.spans[..laid]
    }

    _ = waterfall.add_ledge(span)
  }
}

const example_notches: List<SlotIndex> = [4, 25]

// The x and y of each ledge's two ends, in tenths of a meter.
const example_ledges: List<(Int, Int, Int, Int)> = [
  (-230, 322, -100, 320),
  (-340, 450, -210, 430),
  (-420, 581, -310, 580),
  (-130, 500, -50, 500),
  (-190, 670, -130, 682),
  (-70, 660, -10, 672),
  (125, 300, 220, 315),
  (180, 440, 330, 446),
  (300, 590, 420, 590),
  (120, 645, 200, 630),
]

// One way to bring all of the gardens into bloom.
fn add_example(edit waterfall: Waterfall) {
  for slot in example_notches {
    for _ in 0..max_depth { waterfall.chip_lip(slot) }
  }

  for (left_x, left_y, right_x, right_y) in example_ledges {
    left = Point { x: left_x * 100, y: left_y * 100 }
    _ = waterfall.add_ledge(Span(left, Point { x: right_x * 100, y: right_y * 100 }))
  }
}
