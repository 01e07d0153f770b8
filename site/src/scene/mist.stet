// The mist and its rainbow, and the wet, mossy rock behind them.
import graphics { Frame, Grid, Texture }
import shading {
  Camera2d, Rgb, Rgba, Vec2, abs, direction, exp, fract, noise, rgb, rgba, round, saturate,
  smoothstep, transparent, vec2,
}
import ../air
import ../camera { meters }
import ../daylight { Light }
import ../lip
import ../traces { Trace }
import ./shapes { billows, coverage, over }
import ./spray
import ./terraces

pub const bounds = Camera2d {
  top_left: vec2(meters(air.left_edge), 0),
  size: vec2(meters(air.columns * air.cell_size), meters(air.rows * air.cell_size)),
}

const blur_samples = 24

// Turning by this much each time spreads samples evenly around a point.
const golden_angle: F32 = 2.4

// The traces, blurred so that their cells don't show. The channels are the damp, the spray, the
// moss and the mist.
pub type Haze { texture: Texture }

pub fn Haze.new(edit frame: Frame, traces: Grid<Trace>) -> Haze {
  texture = frame.render_to_texture(2 * air.columns, 2 * air.rows, transparent, (edit pass) => {
    pass.fill_with_alpha(:replace, pixel => {
      (near, wide) = (blurred(traces, pixel.uv, 2), blurred(traces, pixel.uv, 8))
      rgba(near.damp, near.spray, near.moss, wide.mist)
    })
  })

  Haze { texture }
}

fn blurred(traces: Grid<Trace>, uv: Vec2, radius: F32) -> Trace {
  var sum = Trace {}
  for k in 0..blur_samples {
    offset = direction(F32(k) * golden_angle) * (radius * F32(k) / F32(blur_samples))
    sum += traces.sample(uv + offset / bounds.size, (a, b, t) => a + (b - a) * t)
  }

  sum / F32(blur_samples)
}

fn Haze.at(self, at: Vec2) -> Rgba { @texture.sample((at - bounds.top_left) / bounds.size) }

// Fades from 1.0 to 0.0 at the grid's edges. Beyond them, the texture only repeats its last cells.
fn on_grid(at: Vec2) -> F32 {
  inside = bounds.size / 2 - (at - bounds.top_left - bounds.size / 2).map(abs)
  smoothstep(0, 6, min(inside.x, inside.y))
}

pub fn Haze.moss(self, at: Vec2) -> F32 { @at(at).b }

// This and the colors below are premultiplied.
pub fn Haze.wet_rock(self, at: Vec2, light: Light) -> Rgba {
  here = @at(at)
  if here.r + here.b < 0.01 { return transparent }

  runs = noise(vec2(at.x * 1.3, at.y * 0.06))
  wet = light.on(rgb(0.01, 0.035, 0.06), 0).opaque() * (saturate(here.r * (1.5 + runs * 3)) * 0.7)

  // Moss takes hold along the cracks first, and hangs down from them.
  foothold = billows(at * vec2(0.22, 0.42)) + noise(at * vec2(2.6, 0.5)) * 0.14
  cover = smoothstep(0, 0.07, foothold - 1 + here.b.sqrt() * 0.47) * saturate(here.b * 5)
  top_side = saturate(0.4 + (foothold - billows((at - vec2(0, 0.7)) * vec2(0.22, 0.42)) - 0.07) * 4)
  moss =
    rgb(0.008, 0.04, 0.025).mix(rgb(0.08, 0.2, 0.025), top_side * (0.3 + noise(at * 3.3) * 0.9))
  over(light.on(moss, 0.22).opaque() * cover, wet) * on_grid(at)
}

pub fn Haze.mist(self, at: Vec2, light: Light) -> Rgba {
  over(@rainbow(at, light), over(@threads(at, light), @clouds(at, light)))
}

fn Haze.clouds(self, at: Vec2, light: Light) -> Rgba {
  if @at(at).a + @at(at).g < 0.004 { return transparent }

  swirl = billows(vec2(at.x * 0.2 + noise(at * 0.1) * 1.5, at.y * 0.11 - light.time * 0.35))
  here = @at(at + vec2(swirl - 0.5, 0) * 4)
  thickness = 1 - exp(-(here.g * 0.006 + here.a * 0.14) * (0.25 + swirl * swirl * 3))
  (spray.white_water(light) * rgb(0.62, 0.7, 0.85)).opaque() * (thickness * 0.42)
}

// Where drops crowd together they blur into silky threads, which speed up as they fall.
fn Haze.threads(self, at: Vec2, light: Light) -> Rgba {
  (crowding, fallen) = (@at(at).g, at.y - meters(lip.level))
  if crowding < 0.01 or fallen < 0 { return transparent }

  along = fallen.sqrt() * 0.45 - light.time
  silk = noise(vec2(at.x * 0.8, along * 0.7)) * 0.5 + noise(vec2(at.x * 3.1, along * 1.5)) * 0.5
  thickness = smoothstep(0.3, 8, crowding) * saturate(fallen) * (0.03 + silk.powi(3) * 0.7)
  (spray.white_water(light) * rgb(0.65, 0.85, 1)).opaque() * thickness
}

// A chart of the humidity, with a contour at every tenth, over a dimmed scene.
pub fn Haze.chart(self, at: Vec2) -> Rgba {
  damp = @at(at).r
  slope = vec2(@at(at + vec2(0.5, 0)).r - damp, @at(at + vec2(0, 0.5)).r - damp).length() * 2
  chart_color(at, damp, slope)
}

// `slope` is how much the damp changes in a meter.
fn chart_color(at: Vec2, damp: F32, slope: F32) -> Rgba {
  to_contour = abs(fract(damp * 10) - 0.5) / 10 / (slope + 0.0001)
  shade = rgb(0, 0.1, 0.5).mix(rgb(0.02, 0.6, 0.5), damp) * (round(damp * 10) / 10).sqrt()
  contour = rgb(0.1, 0.45, 0.6) * coverage(0.07 - to_contour)

  // The grid goes on below the ground. It's the color that fades there and not the damp, or the
  // contours would crowd together.
  in_air = on_grid(at) * smoothstep(0, 4, terraces.foot - at.y)
  ((shade + contour) * in_air).with_alpha(0.75)
}

// The bow is centered opposite the sun, so it sinks as the sun climbs. A fainter one with its
// colors reversed lies outside it.
fn Haze.rainbow(self, at: Vec2, light: Light) -> Rgba {
  center = vec2(light.toward_sun.x * -12, 64 + light.toward_sun.y.powi(2) * 32)
  radius = (at - center).length()
  colors = spectrum((radius - 36) / 3.6) + spectrum((48 - radius) / 4) * 0.09
  shimmer = 0.55 + noise(vec2(at.x * 0.3, at.y * 0.08 - light.time * 0.5)) * 0.6
  strength = smoothstep(0, 1.1, @at(at).a.sqrt()) * shimmer * light.sunshine

  // It also hides some of the white spray behind it, or its colors would wash out.
  brightness = saturate(colors.r + colors.g + colors.b)
  (colors * 0.36 + brightness * 0.04).with_alpha(brightness * 0.35) * strength
}

// From violet at -1.0 to red at 1.0.
fn spectrum(place: F32) -> Rgb {
  rgb(
    smoothstep(0.7, 0, abs(place - 0.5)) * 1.15 + smoothstep(0.45, 0, abs(place + 0.85)) * 0.25,
    smoothstep(0.7, 0, abs(place - 0.02)) * 0.8,
    smoothstep(0.7, 0, abs(place + 0.58)),
  )
}
