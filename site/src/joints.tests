import ./helpers/mazes { endless_stair }
import ./helpers/places { spans_in_centimeters }

// Which ledge is joined to this end. Sizes are in centimeters.
fn joined(ledges: [(Int, Int, Int, Int)], ledge: Size, side: Side) -> Size? {
  find(spans_in_centimeters(ledges)).joints.get(End { ledge, side })
}

const slope = (-400, 3000, 800, 3300)

test "an end touches another end that's within 0.6 m in any direction" {
  (x, y) = each((860, 3300), (800, 3360), (836, 3348), (836, 3252))
  expect joined([slope, (x, y, 2000, 3600)], 0, :right) == 1
  expect joined([slope, (x + 1, y, 2000, 3600)], 0, :right) is none
}

test "the distance to a steep top is measured square to it, from above or below" {
  (shift, onto) = each((84, some(1)), (85, none), (-84, some(1)), (-85, none))
  expect joined([slope, (400, 2900 + shift, 1200, 3700 + shift)], 0, :right) == onto
}

test "the nearest of several ledges takes the water" {
  near = (800, 3280, 2000, 3600)
  far = (0, 3430, 1000, 3305)
  expect joined([slope, near, far], 0, :right) == 1
  expect joined([slope, far, near], 0, :right) == 2
  expect joined([slope, far], 0, :right) == 1
}

test "two low ends that meet both let their water fall, however shallow the V" {
  y = each(3000, 3260)
  v = [(-400, y, 800, 3300), (2000, y, each(770, 800, 840), each(3290, 3300, 3330))]
  expect joined(v, 0, :right) is none and joined(v, 1, :left) is none
}

test "a V that rests on a third ledge pours onto it" {
  funnel = [slope, (2000, 3000, 800, 3300), (780, each(3280, 3300, 3330), 2000, 3600)]
  expect joined(funnel, 0, :right) == 2 and joined(funnel, 1, :left) == 2
}

test "a level ledge is joined both ways, so that nothing runs back into the joint" {
  chute = [each(slope, (-400, 3300, 800, 3300)), (800, 3300, 2000, each(3300, 3340))]
  expect joined(chute, 0, :right) == 1 and joined(chute, 1, :left) == 0
}

test "a ring lets go at its lowest end, and keeps its other joints" {
  // The steep ledge's foot rests a meter from the other's low end, which is tucked under it. The
  // third ledge only feeds the ring.
  ring = [(0, 3000, 800, 3300), (700, 3310, 1700, each(3210, 3260)), (600, 2900, 1100, 3315)]
  expect joined(ring, 0, :right) == 1 and joined(ring, 2, :right) == 1
  expect joined(ring, 1, :left) is none
}

test "a trough with a level floor lets go at one corner" {
  trough = [slope, (800, 3300, 1400, 3300), (1400, 3300, 2000, 3000)]
  corners = [
    joined(trough, 0, :right),
    joined(trough, 1, :left),
    joined(trough, 1, :right),
    joined(trough, 2, :left),
  ]
  expect corners.count(onto => onto is none) == 1
}

test "a ring that's closed by a fall lets go too" {
  expect joined(endless_stair, 0, :right) is none
  expect joined(endless_stair, 3, :right) == 4
  expect joined(endless_stair[..4], 0, :right) == 1
}

test "of two ledges that are equally near, the first to be laid takes the water" {
  expect joined([slope, (800, 3300, 2000, 3600), (800, 3300, 2000, 4000)], 0, :right) == 1
}

test "a floor that's walled in lets go from its own end, and not from a foot that rests on it" {
  trough = [(700, 3300, 1500, 3300), slope, (1400, 3300, 2000, 3150)]
  expect joined(trough, 1, :right) == 0 and joined(trough, 2, :left) == 0
  expect joined(trough, 0, :right) is none
}
