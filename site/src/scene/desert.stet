// Everything that's behind the cliff, and the sand in front of it.
import shading {
  Rgb, Rgba, Vec2, abs, exp, floor, noise, rgb, saturate, sin, smoothstep, vec2, white,
}
import ../camera { meters }
import ../daylight { Light }
import ../ground
import ./shapes { billows, coverage, hash }

pub const sand_level = meters(ground.sand_level)

pub fn backdrop(at: Vec2, light: Light) -> Rgb {
  var color = sky(at, light)

  // Three ranges of mesas, of which the farthest is the most lost in haze.
  for k in 0..3 {
    nearness = F32(k)
    inside = at.y - mesa_top(at.x, nearness)
    if inside < -0.1 { continue }
    gullies = smoothstep(0.4, 0.6, noise(vec2(at.x * 0.7 + nearness * 9, at.y * 0.07)))
    rock = light.on(rgb(0.42, 0.17, 0.12), 0.25 + gullies * 0.3 * smoothstep(9, 2, inside))
    haze = light.horizon.mix(light.zenith, 0.3) * 0.8
    color =
      color.mix(rock.mix(haze, saturate(0.68 - nearness * 0.27 + inside * 0.012)), coverage(inside))
  }

  color
}

fn mesa_top(x: F32, nearness: F32) -> F32 {
  bulk = noise(vec2(x * (0.1 - nearness * 0.015) + 3, nearness * 7 + 2))
  walls = smoothstep(0.5, 0.56, bulk) * 6 + smoothstep(0.15, 0.55, bulk) * 5
  70 + nearness * 7 - walls - noise(vec2(x * 0.9, nearness)) * 0.6
}

fn sky(at: Vec2, light: Light) -> Rgb {
  clear = light.zenith.mix(light.horizon, exp(min(at.y - 72, 0) / 27))
  drifted = vec2(at.x * 0.022 - light.time * 0.006, at.y * 0.13)
  thickness = billows(drifted) * 0.85 + billows(drifted * vec2(11, 6)) * 0.15
  cloud = light.horizon * 0.75 + light.sun * (0.1 + thickness * 0.5)
  (clear + stars(at, light.time) * light.night).mix(cloud, smoothstep(0.56, 0.85, thickness) * 0.8)
}

fn stars(at: Vec2, time: F32) -> Rgb {
  cell = (at / 1.6).map(floor)
  (luck, shift) = (hash(cell.x, cell.y), hash(cell.y + 31, cell.x))
  center = (cell + vec2(shift, hash(cell.x + 7, cell.y)) * 0.7 + 0.15) * 1.6
  milky_way = smoothstep(22, 0, abs(at.y - 4 + at.x * 0.35)) * billows(at * 0.12).powi(2)
  star = smoothstep(0.22, 0, (at - center).length()) * (1 + sin(time * 2 + shift * 90) * 0.3)
  (white * star * (luck.powi(14) * 2.5 + milky_way) + rgb(0.1, 0.09, 0.2) * milky_way)
    * smoothstep(70, 35, at.y)
}

// Rows of dunes, each of which is lit on the side that faces the sun.
pub fn dunes(at: Vec2, light: Light) -> Rgba {
  var exposure: F32 = 0.55
  for k in 0..5 {
    row = F32(k)
    angle = at.x * (0.09 - row * 0.011) + row * 2.3 + sin(at.x * 0.04 + row)
    inside = at.y - (sand_level + 4.5 + row * (3.5 + row * 2) + sin(angle) * (1 + row * 0.7))
    slope = sin(angle + 1.57 + inside * 0.25) * light.toward_sun.x
    face = 0.42 + 0.24 * exp(-abs(inside) * 0.25) + smoothstep(-0.2, 0.2, slope) * 0.14 - row * 0.04
    exposure += (face - exposure) * coverage(inside)
  }

  ripples = sin(at.y * 7 + noise(at * vec2(0.25, 0.5)) * 14) * 0.02
  edge = sand_level - noise(vec2(at.x * 0.15, 0)) * 0.6
  light.on(rgb(0.6, 0.26, 0.1), exposure + ripples).with_alpha(coverage(at.y - edge))
}
