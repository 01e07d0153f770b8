// The top of the cliff: the plateau, and the river that winds across it and fans out to the lip.
import shading {
  Camera2d, Rgb, Rgba, Vec2, abs, floor, fract, mix, noise, rgb, saturate, sin, smoothstep, vec2,
}
import ../camera { meters }
import ../daylight { Light }
import ../lip { Flow, Lip, river_flow, slot_count }
import ./shapes { billows, coverage, hash }
import ./spray

pub const bounds = Camera2d { top_left: vec2(-42, 0), size: vec2(84, 22) }
const horizon: F32 = 11
const lip_level = meters(lip.level)
const half_width = meters(lip.half_width)

// Draw this before the cliff, whose towers hide its ends.
pub fn plateau(at: Vec2, light: Light) -> Rgba {
  ridges = 1 - abs(billows(vec2(at.x * 0.06 + 4.3, 1)) * 2 - 1)
  skyline =
    horizon + 0.8 - (ridges * 7.5 + noise(vec2(at.x * 1.3, 0)) * 0.5) * smoothstep(41, 6, abs(at.x))
  gullies = billows(vec2(at.x * 0.6 + sin(at.x * 0.3) * at.y * 0.35, at.y * 0.3))
  snow = smoothstep(0.1, -0.1, at.y - 4.6 - gullies * 4.5)
  peaks = light.on(rgb(0.13, 0.13, 0.26).mix(rgb(0.9, 0.9, 1), snow), gullies)
    .mix(light.horizon.mix(light.zenith, 0.6), smoothstep(-2, 16, at.y))

  // Reeds line the river.
  tufts = noise(at * vec2(2, 5))
  lushness = smoothstep(2.2, 1, abs(across_river(at)) + tufts * 0.7)
  soil = rgb(0.55, 0.28, 0.14) * (0.8 + noise(at * vec2(0.2, 3)) * 0.3)
  flats = light.on(soil.mix(rgb(0.08, 0.2, 0.04), lushness), 0.6)
  peaks.mix(flats, coverage(at.y - horizon)).with_alpha(coverage(at.y - skyline))
}

fn nearness(at: Vec2) -> F32 { saturate((at.y - horizon) / (lip_level - horizon)) }

// From -1.0 at the left bank to 1.0 at the right.
fn across_river(at: Vec2) -> F32 {
  near = nearness(at)
  middle = sin(near.sqrt() * 11) * 7 * (1 - near)
  (at.x - middle) / (0.7 + near * 3 + near.powi(4) * (half_width - 3.7))
}

// For each slot, x is its depth in meters and y is its share of the river. `fullness` is 1.0
// unless the river is low.
pub type Brink { slots: [Vec2; slot_count], fullness: F32 }

pub fn Brink.new(edge: Lip, flow: Flow) -> Brink {
  all_pull = F32(edge.depths.sum(lip.pull))
  var slots = [vec2(0, 0); slot_count]
  for slot, depth in edge.depths {
    slots[slot] = vec2(meters(depth * lip.chip_depth), F32(lip.pull(depth)) / all_pull)
  }

  Brink { slots, fullness: F32(flow) / F32(river_flow) }
}

fn Brink.between_slots(self, x: F32) -> Vec2 {
  place = (x + half_width) / meters(lip.slot_width) - 0.5
  left = @slots[floor(place).to_int_clamped(0, slot_count - 1)]
  right = @slots[floor(place + 1).to_int_clamped(0, slot_count - 1)]
  left.mix(right, fract(place))
}

// The river, down to where it leaves the rock.
pub fn Brink.color_at(self, at: Vec2, light: Light) -> Rgba {
  (slot, across) = (@between_slots(at.x), across_river(at))
  ripples = noise(vec2(across * 9, at.y * 4 - light.time * 2.5))
  threads = noise(vec2(across * 55, at.y * 0.5 - light.time * 3))
  calm =
    light.on(rgb(0.01, 0.2, 0.26), 0.6) + light.zenith * 0.3 + light.horizon * ripples.powi(5) * 0.7

  // It whitens as it goes over, and most where it runs thickest.
  below = at.y - lip_level
  rush = saturate(slot.y * 22 * @fullness)
  foam = smoothstep(-0.9 - slot.x * 0.3, 0.6 + slot.x, below) * (0.25 + threads * 0.75) * rush
  fringe = smoothstep(0.1 + threads * 2.2 * rush, -0.1, below - slot.x)
  within_banks = smoothstep(1, 0.75 + nearness(at) * 0.24, abs(across)) * coverage(at.y - horizon)
  calm
    .mix(mud(at, light), @dryness(at))
    .mix(spray.white_water(light), foam)
    .with_alpha(fringe * within_banks)
}

// A low river shrinks from its banks, and braids between bars of mud until it spreads out at the
// lip.
fn Brink.dryness(self, at: Vec2) -> F32 {
  across = across_river(at)
  height = abs(across) * 0.35 + noise(vec2(across * 6 + 3, at.y * 0.25)) * 0.65
  smoothstep(0, 0.04, height - @fullness * 1.4 + 0.36) * smoothstep(0, -0.4, at.y - lip_level)
}

fn mud(at: Vec2, light: Light) -> Rgb {
  cracks = smoothstep(0.07, 0, abs(noise(at * vec2(1.1, 2.6)) - 0.5))
  light.on(rgb(0.62, 0.47, 0.3) * (1 - cracks * 0.65), 0.6)
}

// A lip that can't be chipped is a sill of black basalt, split into columns. Every other one
// stands up out of the water.
pub fn hard_lip(at: Vec2, light: Light) -> Rgba {
  (column, across) = (floor(at.x / 1.5), fract(at.x / 1.5))
  (luck, below) = (hash(column, 3), at.y - lip_level)
  rise = fract(column / 2) * (2 + luck * 2) - 0.2
  inside = min(min(below + rise, 3.2 + luck * 1.4 - below), half_width + 6.75 - abs(at.x))
  joint = smoothstep(0, 0.14, min(across, 1 - across))
  stone = rgb(0.035, 0.045, 0.065) * (0.6 + luck * 0.7) * (0.25 + joint * 0.75)
  light.on(stone, 0.6 - across * 0.4).with_alpha(coverage(inside))
}

// A wedge that hovers over the slot that a press would chip.
pub fn chisel_mark(at: Vec2, x: F32) -> Rgba {
  inside = min(at.y - lip_level + 3, (lip_level - 0.4 - at.y) * 0.45 - abs(at.x - x))
  rgb(0.1, 0.04, 0.02).mix(rgb(2.5, 1.7, 0.6), coverage(inside - 0.18)).with_alpha(coverage(inside))
}
