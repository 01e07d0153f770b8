// The sandstone cliff. Its color and relief are worked out once, and are lit afresh in each frame.
import graphics { Extent, Texture }
import shading {
  Camera2d, Rgb, Rgba, Vec2, abs, floor, fract, noise, rgb, rgba, round, saturate, smoothstep, vec2,
  vec3,
}
import ../camera { meters }
import ../daylight { Light }
import ../lip
import ../span
import ./shapes { billows, coverage, hash }

pub const bounds = Camera2d { top_left: vec2(-95, 4), size: vec2(200, 84) }
const lip_level = meters(lip.level)
const lip_half_width = meters(lip.half_width)

// `relief` has the x and y of the rock's normal, and then how far it stands out toward the viewer.
pub type Cliff { color: Texture, relief: Texture }

pub fn Cliff.new(width: Extent) -> Cliff {
  Cliff {
    color: bake(width, at => sandstone(at).with_alpha(coverage(inside_outline(at)))),
    relief: bake(width, at => relief_at(at)),
  }
}

inline fn bake(width: Extent, value_at: pure fn(Vec2) -> Rgba) -> Texture {
  size = (bounds.size * (F32(width) / bounds.size.x)).map(round)
  texture = graphics.create_writable_texture(width, size.y.to_int_clamped(1, width))
  texture.fill(
    (x, y) => value_at(bounds.top_left + (vec2(F32(x), F32(y)) + 0.5) / size * bounds.size)
  )
  texture
}

pub fn Cliff.width(self) -> Extent { @color.width }

// ## Shape

pub fn covers(at: Vec2) -> Bool { inside_outline(at) > 0 }

fn inside_outline(at: Vec2) -> F32 {
  bank = abs(at.x) - lip_half_width
  towers = smoothstep(0, 2, bank) * 2.4
    + smoothstep(5, 7, bank) * 3
    + smoothstep(10, 11.5, bank) * smoothstep(24, 22, bank) * (3 + at.x * 0.05)
  top = lip_level - towers * (0.85 + billows(vec2(at.x * 0.35, 3)) * 0.3)

  // The sides step outward at each hard layer of rock, and end in slopes of scree.
  steps = stairs(at.y / 17 + at.x * 0.004) * (if at.x < 0 { 2.2 } else { 5.5 })
  scree = max(at.y - 68, 0).pow(1.25) * 0.7
  side = 48.5 + steps + scree + billows(vec2(at.x * 0.02, at.y * 0.35)) * 1.8
  min(at.y - top, side - abs(at.x))
}

fn stairs(height: F32) -> F32 { floor(height) + smoothstep(0.8, 1, fract(height)) }

// The layers of rock aren't quite level.
fn layer_at(at: Vec2) -> F32 { at.y + noise(at * 0.035) * 3.5 + noise(at * 0.3) * 0.35 }

// The water has worn a hollow behind itself, whose shade makes the spray stand out.
fn hollow(at: Vec2) -> F32 {
  ragged = at + (vec2(billows(at * 0.1), billows(at * 0.13 + 9)) - 0.5) * 6
  arch = vec2(ragged.x / 47, min(ragged.y - 52, 0) / 35)
  smoothstep(1.05, 0.45, abs(arch.x).powi(3) + abs(arch.y).powi(3))
}

// Sandstone splits into tall blocks, each of which has two faces that meet at a ridge.
fn blocks(at: Vec2, size: Vec2) -> F32 {
  across = at.x / size.x + noise(at / size * vec2(0.7, 0.9)) * 0.9 + noise(at * 0.8) * 0.04
  row = floor(layer_at(at) / size.y + hash(floor(across), 5) * 7 + fract(across) * 0.06)
  ridge = hash(row + 40, floor(across))
  hash(floor(across), row) * 0.5 - abs(fract(across) - ridge)
}

// In meters toward the viewer.
fn prominence(at: Vec2) -> F32 {
  shelves = smoothstep(0.4, 0.6, noise(vec2(at.x * 0.02, layer_at(at) * 0.55)))
  blocks(at, vec2(11, 30)) * 4.4
    + blocks(at + 50, vec2(3.4, 9)) * 0.7
    + shelves * 0.22
    + billows(at * vec2(0.5, 1.1)) * 0.25
    - hollow(at) * 13
}

fn relief_at(at: Vec2) -> Rgba {
  here = prominence(at)
  slope = vec2(here - prominence(at + vec2(0.15, 0)), here - prominence(at + vec2(0, 0.15))) / 0.15
  normal = vec3(slope.x, slope.y, 1 + slope.length() * 0.5).normalize_or_zero()
  rgba(normal.x, normal.y, here, 1)
}

fn sandstone(at: Vec2) -> Rgb {
  layer = layer_at(at)
  banded = rgb(0.42, 0.12, 0.05)
    .mix(rgb(0.62, 0.26, 0.1), noise(vec2(3, layer * 0.16)))
    .mix(rgb(0.72, 0.45, 0.25), smoothstep(0.62, 0.85, noise(vec2(9, layer * 0.45))) * 0.6)

  // Old floods have left dark streaks of desert varnish.
  varnish =
    smoothstep(0.42, 0.75, billows(vec2(at.x * 0.5, at.y * 0.018))) * smoothstep(75, 15, at.y)
  grain = 0.88 + noise(vec2(at.x * 0.2, layer * 3)) * 0.2
  banded.mix(rgb(0.12, 0.06, 0.06), varnish * 0.55).mix(rgb(0.06, 0.045, 0.075), hollow(at) * 0.72)
    * grain
}

// A dashed line around the rock that can bear a ledge.
pub fn bearing_outline(at: Vec2) -> Rgba {
  (top, bottom) = (meters(span.top), meters(span.bottom))
  inside = min(meters(span.half_width) - abs(at.x), min(at.y - top, bottom - at.y))
  dash = coverage(0.9 - abs(fract((at.x + at.y) / 3) - 0.5) * 3)
  rgb(0.1, 0.04, 0.02).mix(rgb(2.5, 2.1, 1.3), dash).with_alpha(coverage(0.35 - abs(inside)))
}

// ## Light

fn uv_of(at: Vec2) -> Vec2 { (at - bounds.top_left) / bounds.size }

pub fn Cliff.color_at(self, at: Vec2, light: Light) -> Rgba? {
  stone = @color.sample(uv_of(at))
  if stone.a == 0 { return none }

  relief = @relief.sample(uv_of(at))
  normal = vec3(relief.r, relief.g, saturate(1 - relief.rg().length_squared()).sqrt())
  exposure = saturate(normal.dot(light.toward_sun)) * @unshaded(at, relief.b, light)

  // Even in the shade, the sky lights the rock from above and the hot sand from below.
  skylight =
    light.ambient * (0.85 - normal.y * 0.4 + normal.x * light.toward_sun.x * light.sun.g * 0.5)
  sandlight = light.sun * rgb(0.2, 0.1, 0.04) * (smoothstep(30, 95, at.y) + normal.y * 0.3)
  (light.as_seen(stone.rgb()) * (light.sun * exposure + skylight + sandlight)).with_alpha(stone.a)
}

// Walks toward the sun, looking for rock that stands in the way. The back of the hollow never sees
// it.
fn Cliff.unshaded(self, at: Vec2, height: F32, light: Light) -> F32 {
  var clear = smoothstep(-13, -7, height)
  for k in 1..9 {
    distance = F32(k * k) * 0.3
    probe = light.toward_sun * distance
    clearance = height + probe.z - @relief.sample(uv_of(at + probe.xy())).b
    clear = min(clear, saturate(0.6 + clearance * 5 / distance))
  }

  clear
}
