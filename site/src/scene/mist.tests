import ../drops { Percent }

// As far as a very wide or a very tall window shows.
type Decimeters = Int where -3000 <= it <= 3000

const dimmed = rgba(0, 0, 0, 0.75)

test "whatever damp it's given, the chart only dims what's outside the air" (
  x: Decimeters,
  y: Decimeters,
  damp: Percent,
  slope: Percent,
) {
  color = chart_color(vec2(F32(x), F32(y)) / 10, F32(damp) / 100, F32(slope) / 100)
  if x.abs() >= 640 or y <= 0 or y >= 885 { expect color == dimmed }
  if x.abs() <= 560 and 170 <= y <= 840 and damp >= 10 { expect color.b > 0.15 }
}

test "the chart fades out down the gardens' walls" {
  blues = List.filled_by(9, k => chart_color(vec2(0, 84.5 + F32(k) / 2), 1, 0).b)
  for k in 1..9 { expect 0 < blues[k - 1] - blues[k] < blues[0] / 4 }
}
