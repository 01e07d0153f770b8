// The sand that a gale blows across the picture, from left to right.
import shading { Rgba, Vec2, abs, floor, fract, noise, rgb, saturate, sin, smoothstep, vec2 }
import ../daylight { Light }
import ./desert
import ./shapes { hash }

// The result is premultiplied.
pub fn color_at(at: Vec2, light: Light) -> Rgba {
  low = smoothstep(22, 0, abs(at.y - desert.sand_level - 4))
  dust = noise(vec2(at.x * 0.05 - light.time * 0.9, at.y * 0.3)) * (0.04 + low * 0.14)

  // Streaks are faint in front of the hollow, where they'd be taken for ledges.
  boldness = 0.12 + smoothstep(40, 56, abs(at.x)) * 0.5
  light.on(rgb(0.9, 0.68, 0.42), 0.7).opaque() * saturate(streak(at, light.time) * boldness + dust)
}

// Each lane of air has its own thin streaks, which are brightest at their heads.
fn streak(at: Vec2, time: F32) -> F32 {
  height = (at.y + sin(at.x * 0.09 + at.y * 0.2) * 0.7) / 2.5
  luck = hash(floor(height), 17)
  along = fract((at.x - time * (20 + luck * 14)) / (60 + luck * 30) + luck * 9)
  smoothstep(0.72, 0.98, along) * smoothstep(1, 0.98, along)
    * smoothstep(0.12, 0.02, abs(fract(height) - 0.5))
}
