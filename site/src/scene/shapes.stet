// Patterns and outlines that the shaders share.
import shading { Rgba, Vec2, fract, noise, saturate, vec2, vec3 }

// A number from 0.0 to 1.0 that looks random. It takes floats, since Ints are slow on a GPU.
pub fn hash(a: F32, b: F32) -> F32 {
  start = (vec3(a, b, a) * 0.1031).map(fract)
  mixed = start + start.dot(vec3(start.y, start.z, start.x) + 33.33)
  fract((mixed.x + mixed.y) * mixed.z)
}

// Noise at three scales. Each is turned a little, which hides the grid.
pub fn billows(at: Vec2) -> F32 {
  noise(at) * 0.56 + noise(at.rotate(vec2(1.9, 1))) * 0.29 + noise(at.rotate(vec2(2.7, 4))) * 0.15
}

// How much of a pixel a shape covers, if the pixel is `inside` meters within its outline.
pub fn coverage(inside: F32) -> F32 { saturate(inside / 0.14 + 0.5) }

pub fn distance_to_line(at: Vec2, from: Vec2, to: Vec2) -> F32 {
  along = saturate((at - from).dot(to - from) / max((to - from).length_squared(), 1e-6))
  (at - from.mix(to, along)).length()
}

// Lays one premultiplied color on another.
pub fn over(top: Rgba, bottom: Rgba) -> Rgba { top + bottom * (1 - top.a) }
