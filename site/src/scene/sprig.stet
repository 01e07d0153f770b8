// One piece of a plant. They're all made at the start, and each unfolds as its garden grows.
import graphics { Fragment }
import shading { Quad, Rgb, Rgba, Vec2, abs, cos, direction, rgb, saturate, sin, smoothstep, vec2 }
import ../daylight { Light }
import ../gardens { Gardens }
import ../ground { Garden, garden_count }

pub type Shape = wood | leaf | flower | fruit

// `base` is measured from the plant's `root`, and `reach` goes from there to the tip. The sprig
// opens once its garden's growth passes `opens_at`, and a thirsty garden lets it `droop`.
pub data Sprig {
  shape: Shape,
  base: Vec2 = vec2(0, 0),
  reach: Vec2,
  width: F32,
  color: Rgb,
  opens_at: F32 = -1,
  droop: Vec2 = vec2(0, 0),
  root: Vec2 = vec2(0, 0),
  garden: GardenIndex = 0,
}

pub type GardenIndex = u32 where it < garden_count
pub type Growth = [F32; garden_count]

pub fn growth_of(gardens: Gardens) -> Growth {
  var growth: Growth = [0; garden_count]
  for garden in Garden.all { growth[Int(garden)] = gardens.bed(garden).growth }
  growth
}

pub fn Sprig.quad(self, growth: F32, time: F32) -> Quad {
  opened = smoothstep(@opens_at, @opens_at + 0.12, growth)
  sway = sin(time * 1.1 + @root.x * 0.3) * @base.y * 0.018
  flutter: F32 = if @shape == :leaf { sin(time * 2.3 + @base.x * 2 + @root.x) * 0.1 } else { 0 }
  half = @reach.rotate(direction(flutter / @reach.length())) * (opened / 2)
  Quad {
    center: @root + @base + half + vec2(sway, 0) + @droop * (1 - growth),
    across: half,
    down: half.perpendicular().normalize_or_zero() * (@width * opened / 2),
  }
}

pub fn Sprig.color_at(self, pixel: Fragment, growth: F32, light: Light) -> Rgba {
  on = pixel.uv * 2 - 1
  inside = match @shape {
    :wood => 1 - abs(on.y)
    :leaf => 1 - on.x * on.x - abs(on.y)
    :flower => 0.85 + cos(on.y.atan2(on.x + 0.001) * 5) * 0.15 - on.length()
    :fruit => 1 - on.length()
  }

  straw = rgb(0.34, 0.2, 0.08) * (0.5 + @color.g * 2)
  color = if @shape == :leaf { straw.mix(@color, saturate(growth * 3)) } else { @color }
  light.on(color, 0.45 + on.y * 0.15).with_alpha(saturate(inside * 3.5))
}
