// The ledges, as slabs of pale stone with water running along their tops.
import shading {
  Quad, Rgba, Vec2, abs, floor, fract, noise, rgb, saturate, sin, smoothstep, vec2, white,
}
import ../camera { place_of }
import ../daylight { Light }
import ../ledge { Ledge, part_count }
import ./mist { Haze }
import ./shapes { coverage, hash, over }
import ./spray

// `film` has the liters on each part that are running left (x) and right (y).
pub data Slab { left: Vec2, right: Vec2, film: [Vec2; part_count], is_pointed_at: Bool }

pub fn Slab.new(ledge: Ledge, is_pointed_at: Bool) -> Slab {
  var film = [vec2(0, 0); part_count]
  for part in 0..part_count {
    // Water waits at an end until it drips, so the end is drawn like its neighbor, which is steady.
    steady = part.clamp(1, part_count - 2)
    film[part] = vec2(F32(ledge.leftward[steady]), F32(ledge.rightward[steady])) / 1_000_000
  }

  Slab { left: place_of(ledge.span.left), right: place_of(ledge.span.right), film, is_pointed_at }
}

pub fn Slab.quad(self) -> Quad {
  half = (@right - @left) / 2
  Quad {
    center: @left + half + vec2(0, 2.2),
    across: half * (1 + 2.5 / half.x),
    down: vec2(0, 3.8),
  }
}

// x runs from 0.0 to 1.0 along the slab, and y is the meters below its top.
fn Slab.local(self, at: Vec2) -> Vec2 {
  along = (at.x - @left.x) / (@right.x - @left.x)
  vec2(along, at.y - @left.mix(@right, along).y)
}

// The result is premultiplied.
pub fn Slab.color_at(self, at: Vec2, haze: Haze, light: Light) -> Rgba {
  beneath = over(@ferns(at, haze.moss(at), light), @shadow(at, light))
  over(@handles(at), over(@water(at, light), over(@stone(at, light), beneath)))
}

fn Slab.shadow(self, at: Vec2, light: Light) -> Rgba {
  on = @local(at + vec2(light.toward_sun.x * @local(at).y * 0.4, 0))
  length = 5 * saturate(on.x * (1 - on.x) * 4).sqrt()
  rgb(0, 0, 0).with_alpha(smoothstep(length, length * 0.3 - 0.3, on.y) * coverage(on.y) * 0.6)
}

// Ferns trail from a ledge where the rock has long been damp.
fn Slab.ferns(self, at: Vec2, moss: F32, light: Light) -> Rgba {
  on = @local(at)
  across = (at.x - @left.x + sin(light.time * 1.3 + at.x * 0.5) * on.y * 0.05) * 1.9
  luck = hash(floor(across), 11)
  length =
    saturate(moss * 1.6).sqrt() * (2.5 + luck * luck * 3.4) * smoothstep(0, 0.12, on.x * (1 - on.x))
  leaflets = 0.3 + sin(on.y * 13 + luck * 50) * 0.17
  inside = leaflets * saturate((length - on.y) * 0.8) - abs(fract(across) - 0.5)
  color = rgb(0.015, 0.09, 0.03).mix(rgb(0.13, 0.33, 0.04), saturate(on.y * 0.2) * fract(luck * 9))
  light.on(color, 0.35).opaque() * (saturate(inside * 7) * coverage(on.y - 0.3))
}

fn Slab.stone(self, at: Vec2, light: Light) -> Rgba {
  (on, x) = (@local(at), at.x - @left.x)
  from_end = min(x, @right.x - at.x)
  crags = abs(fract(x * 0.45 + noise(vec2(x * 0.6, 2))) - 0.5)
  thickness = 0.6 + smoothstep(0, 3.5, from_end) * (0.7 + crags * 1.3)

  // The top course juts out into the sun, over a rough bracket.
  top_course = coverage(0.55 + noise(vec2(x, 7)) * 0.2 - on.y)
  facets = smoothstep(0.4, 0.6, noise(vec2(x * 1.1 + (on.x - 0.5) * on.y * 2, on.y * 0.7)))
  color = rgb(0.34, 0.115, 0.05).mix(rgb(0.62, 0.28, 0.11), top_course)
    * (0.85 + noise(vec2(x, on.y * 6)) * 0.25)
  lit = light.on(color, top_course * 0.35 + facets * 0.22)
  lit.opaque() * coverage(min(min(on.y, thickness - on.y), from_end))
}

fn Slab.water(self, at: Vec2, light: Light) -> Rgba {
  on = @local(at)
  place = on.x * F32(part_count) - 0.5
  before = @film[floor(place).to_int_clamped(0, part_count - 1)]
  liters = before.mix(@film[floor(place + 1).to_int_clamped(0, part_count - 1)], fract(place))
  heading: F32 = if liters.x > liters.y { -1 } else { 1 }
  ripple = noise(vec2(at.x * 1.4 - heading * light.time * 11, on.y * 3))
  depth =
    min(((liters.x + liters.y) / (@right.x - @left.x)).sqrt() * 11, 0.7) * (0.7 + ripple * 0.5)
  color = spray.white_water(light)
    * rgb(0.08, 0.42, 0.62).mix(white, saturate(ripple.powi(2) - on.y * 0.6))
  inside =
    min(min(0.08 - on.y, depth + on.y), min(at.x - @left.x, @right.x - at.x) + 0.3 + on.y * 0.6)
  color.opaque() * (coverage(inside) * saturate(depth * 9))
}

fn Slab.handles(self, at: Vec2) -> Rgba {
  ring = coverage(0.11 - abs(min((at - @left).length(), (at - @right).length()) - 0.9))
  rgb(2.5, 2.1, 1.3).opaque() * (if @is_pointed_at { ring } else { 0 })
}
