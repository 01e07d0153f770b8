// The falling drops, each of which is drawn as the streak that it would leave in a photograph.
import graphics { Fragment }
import shading { Quad, Rgb, Rgba, Vec2, direction, rgb, saturate, sin, smoothstep, vec2 }
import ../breakup { limit, strain }
import ../camera { meters }
import ../daylight { Light }
import ../drops { Drop }
import ./shapes { distance_to_line, hash }

// Each drop is drawn this many times, as itself and as fainter beads around it, so that a few
// thousand drops look like a waterfall.
pub const beads_per_drop = 4

// `size` is 1.0 for the largest drops that a ledge pours, and `look` is random. `warning` rises to
// 1.0 as the drop nears its breaking point, if that's being shown.
pub data Streak { at: Vec2, velocity: Vec2, size: F32, look: F32, warning: F32 }

pub fn Streak.new(drop: Drop, shows_strain: Bool) -> Streak {
  Streak {
    at: vec2(meters(drop.x), meters(drop.y)),
    velocity: vec2(meters(drop.speed_x), meters(drop.speed_y)),
    size: F32(drop.width()) / 25,
    look: F32(drop.look),
    warning: if shows_strain { smoothstep(0.4, 0.9, F32(strain(drop)) / F32(limit)) } else { 0 },
  }
}

pub fn white_water(light: Light) -> Rgb {
  light.on(rgb(0.8, 0.95, 1.05), 0.6) + rgb(0.12, 0.2, 0.25)
}

pub fn Streak.bead(self, number: F32) -> Streak {
  luck = hash(@look, number)
  scatter = direction(luck * 90)
    * (min(number, 1) * @velocity.length() * (0.035 + saturate(1 - @size).powi(2) * 0.3))
  Streak {
    ..self,
    at: @at + scatter - @velocity * (number * luck * 0.025),
    size: @size / (1 + number * 0.35),
    look: luck,
  }
}

// A slow drop has only just begun to fall, so its tail is kept from reaching above where it
// started.
fn Streak.tail(self) -> Vec2 {
  seconds = min(@size * (0.15 + @size * 0.3), @velocity.y.abs() * 0.04)
  @at - @velocity * seconds - vec2(0, 0.05)
}

fn Streak.radius(self) -> F32 { 0.04 + @size * 0.1 + @size.powi(3) * 0.26 }

pub fn Streak.quad(self, pixel_size: F32) -> Quad {
  Quad.stroke(@tail(), @at, max(@radius(), pixel_size))
}

pub fn Streak.color_at(self, pixel: Fragment, pixel_size: F32, light: Light) -> Rgba {
  // A streak that's thinner than a pixel is drawn fainter instead, so that it doesn't flicker.
  radius = max(@radius(), pixel_size)
  core = smoothstep(radius, 0, distance_to_line(pixel.position_2d(), @tail(), @at))
  glint = saturate(sin(light.time * 7 + @look * 200)).powi(24)
  tint = rgb(1, 1, 1).mix(rgb(0.12, 0.5, 0.75), saturate(@look * (0.6 + @size)))

  // A rising droplet is a fresh splash, and is whiter than its size would make it.
  froth = smoothstep(1, -2, @velocity.y) * 0.8
  opacity = core * pixel.uv.x * (0.1 + @size * 0.7 + froth) * @radius() / radius
  (white_water(light) * (tint + glint * 1.5)).mix(rgb(1.8, 0.12, 0.01), @warning)
    .with_alpha(saturate(opacity))
}
