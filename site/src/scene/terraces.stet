// The stone walls that hold up the gardens. Someone lives in each, and lights a lamp once it's
// green.
import shading { Quad, Rgba, Vec2, abs, exp, floor, fract, noise, rgb, sin, smoothstep, vec2 }
import ../camera { meters }
import ../daylight { Light }
import ../gardens { Gardens }
import ../ground { Garden }
import ./shapes { coverage, hash, over }

const half_width = meters(ground.garden_half_width)
const sand_level = meters(ground.sand_level)
pub const foot = sand_level + 2.5

// `top` is the middle of the soil.
pub data Terrace { top: Vec2, growth: F32 }

pub fn all(gardens: Gardens) -> List<Terrace> {
  Garden.all.map(garden => Terrace {
    top: vec2(meters(garden.x), meters(garden.soil_level)),
    growth: gardens.bed(garden).growth,
  })
}

pub fn Terrace.quad(self) -> Quad { Quad.rectangle(vec2(@top.x, foot - 1), vec2(26, 18), 0) }

// The result is premultiplied.
pub fn Terrace.color_at(self, at: Vec2, light: Light) -> Rgba {
  over(@doorway(at, light), @wall(at, light))
}

fn Terrace.wall(self, at: Vec2, light: Light) -> Rgba {
  on = at - @top
  course = on.y / 0.75 + noise(at * 0.7) * 0.2
  along = at.x / 1.6 + hash(floor(course), 3) * 5
  mortar = smoothstep(0.2, 0.05, min(fract(course), fract(along) * 2))
  stone = rgb(0.5, 0.3, 0.17) * (0.7 + hash(floor(along), floor(course)) * 0.4 - mortar * 0.35)

  // The coping casts a shadow down the wall.
  exposure = 0.42 + coverage(0.6 - on.y) * 0.6 - smoothstep(1.8, 0.6, on.y) * 0.33
  inside = min(min(on.y, foot - at.y), half_width - abs(on.x) - coverage(on.y - 0.6) * 0.25)
  light.on(stone, exposure + on.x * light.toward_sun.x * 0.015).opaque() * coverage(inside)
}

fn Terrace.doorway(self, at: Vec2, light: Light) -> Rgba {
  on = vec2(abs(at.x - @top.x), at.y - foot)
  outside = min(outside_arch(on, 0.75, 2.6), outside_arch(on - vec2(3.4, -1.3), 0.42, 1.3))
  flicker = 0.9 + sin(light.time * 7 + @top.x) * 0.1
  lamp = rgb(2, 0.85, 0.2)
    * (smoothstep(0.3, 0.6, @growth) * smoothstep(0.9, 0.3, light.sun.g) * flicker)
  glow = lamp * (exp(-max(outside, 0) * 1.1) * 0.16)
  (light.on(rgb(0.04, 0.03, 0.04), 0) + lamp).opaque() * coverage(-outside) + glow.with_alpha(0)
}

// The distance to an arch that stands on the origin.
fn outside_arch(at: Vec2, radius: F32, height: F32) -> F32 {
  max(vec2(at.x, min(at.y + height - radius, 0)).length() - radius, at.y)
}

// The wall's shadow on the sand, and the grass that spreads there. The result is premultiplied.
pub fn Terrace.meadow(self, at: Vec2, light: Light) -> Rgba {
  on = vec2(at.x - @top.x, at.y - foot)
  shadow = smoothstep(1.1, 0, abs(on.y)) * smoothstep(half_width + 1, half_width - 0.5, abs(on.x))
  tufts = noise(at * vec2(0.5, 1.5)) * 0.6 + noise(at * vec2(5, 1.8)) * 0.4
  spread = @growth - (on / vec2(12, 6)).length_squared() - tufts * 0.7
  cover = smoothstep(0, 0.15, spread) * coverage(at.y - sand_level)
  grass = light.on(rgb(0.04, 0.15, 0.025).mix(rgb(0.17, 0.32, 0.04), tufts), 0.5)
  over(rgb(0, 0, 0).with_alpha(shadow * 0.5), grass.opaque() * cover)
}
