// The rules count in whole millimeters, and the picture is drawn in meters.
import shading { Camera2d, Vec2, vec2 }
import ./span { Point }

pub fn meters(millimeters: Int) -> F32 { F32(millimeters) / 1000 }

pub fn place_of(point: Point) -> Vec2 { vec2(meters(point.x), meters(point.y)) }

// The part of the world that fills a window, given its width over its height. A tall window zooms
// out until all of the gardens fit.
pub fn framing(aspect: F32) -> Camera2d {
  size = vec2(aspect, 1) * max(105, 108 / aspect)
  Camera2d { top_left: vec2(size.x / -2, -2 - (size.y - 105) * 0.6), size }
}

// `uv` runs from (0, 0) to (1, 1) across the window.
pub fn point_under(uv: Vec2, aspect: F32) -> Point {
  framed = framing(aspect)
  at = (framed.top_left + uv * framed.size) * 1000
  Point { x: at.x.to_int_clamped(-100_000, 100_000), y: at.y.to_int_clamped(0, 100_000) }
}
