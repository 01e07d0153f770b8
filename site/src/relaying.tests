import ./layouts { Layout }
import ./span { Point }
import ./waterfall { Waterfall }

// With only three places, ledges often lie on one another.
type Shelf = high | middle | low
type Shelves = List<Shelf> where it.size <= 6

fn span_of(shelf: Shelf) -> Span {
  y = 30_000 + Int(shelf) * 10_000
  Span(Point { x: 0, y }, Point { x: 10_000, y })
}

// Each has a different amount of water, by which it can be known.
fn wet(shelves: [Shelf]) -> List<Ledge> {
  List.filled_by(shelves.size, k => {
    Ledge { span: span_of(shelves[k]), leftward: List.filled(12, k + 1) }
  })
}

// For each ledge, which of the old ones it is, counting from 1. A dry one is 0.
fn origins(before: List<Shelf>, after: List<Shelf>) -> List<Int> {
  relaid(wet(before), after.map(span_of)).0.map(ledge => ledge.leftward[0])
}

test origins {
  [], [:high]                                    => [0]
  [:high], []                                    => []
  [:high, :middle, :low], [:low, :high, :middle] => [3, 1, 2]

  // One was laid on another, dragged onto an earlier or a later one, or mended from before a pair.
  [:high, :high], [:high]                        => [1]
  [:high, :high], [:high, :low]                  => [1, 0]
  [:high, :high], [:low, :high]                  => [0, 2]
  [:high, :high], [:low, :high, :high]           => [0, 1, 2]
}

test "each place keeps as many of its ledges as are wanted there, and the rest are spare" (
  before: Shelves,
  after: Shelves,
) {
  (laid, spare) = relaid(wet(before), after.map(span_of))
  expect laid.map(ledge => ledge.span) == after.map(span_of)

  kept = laid.filter(ledge => ledge.leftward[0] > 0)
  expect (kept + spare).sorted_by(ledge => ledge.leftward[0]) == wet(before)
  for shelf in Shelf.all {
    expect kept.count(ledge => ledge.span == span_of(shelf))
      == min(before.count(it => it == shelf), after.count(it => it == shelf))
  }
}

test "the water on a ledge that goes falls, and that on one which stays doesn't" {
  var waterfall = Waterfall(1)
  layouts.build_spilling_water(edit waterfall, :example)
  for _ in 0..180 { waterfall.step(0) }
  before = copy waterfall
  (gone, stays) = (before.ledges[0], before.ledges[6])
  expect gone.leftward.sum() > 0 and stays.rightward.sum() > 0

  cliff = Layout { ..Layout.bare(), spans: [span_of(:low), stays.span] }
  layouts.restore_keeping_water(edit waterfall, cliff)
  expect Layout(waterfall) == cliff and waterfall.ledges == [Ledge { span: span_of(:low) }, stays]
  expect waterfall.drops[before.drops.size..].sum(drop => drop.volume)
    == before.ledges.filter(it => it != stays).sum(it => it.leftward.sum() + it.rightward.sum())
}
