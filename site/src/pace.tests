fn ticks_at(frames_ms: List<F64>) -> List<Int> {
  var pace = Pace(0.0), ticks = List<Int>()
  for frame_ms in frames_ms { ticks.push(pace.ticks_until(frame_ms)) }
  ticks
}

// The screens run at 60 frames a second, a little early and late, then at 120, and then at 10. The
// last has been hidden for a minute.
test ticks_at {
  [16.0, 34.0, 49.0, 67.0]       => [1, 1, 1, 1]
  [8.3, 16.7, 25.0, 33.3]        => [0, 1, 0, 1]
  [100.0, 200.0]                 => [6, 6]
  [60_000.0, 60_016.0, 60_034.0] => [6, 1, 1]
}
