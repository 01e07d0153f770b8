// The light at one moment of the day. The sun and the moon pass behind the viewer, from left to
// right, which is where they have to be for a rainbow to show.
import math { pi }
import shading { Rgb, Vec3, cos, fract, gray, rgb, saturate, sin, smoothstep, vec3 }

pub const day_seconds = 200.0
const daytime_share: F32 = 0.74

// The world begins in the middle of the morning.
const start_of_play: F32 = 0.17

// `time` is in seconds, and `night` runs from 0.0 to 1.0. `toward_sun` has z toward the viewer. At
// night, it and `sun` describe the moon. `sunshine` is the sun's own strength, which is 0.0 all
// night.
pub data Light {
  time: F32,
  night: F32,
  sunshine: F32,
  toward_sun: Vec3,
  sun: Rgb,
  ambient: Rgb,
  zenith: Rgb,
  horizon: Rgb,
}

pub fn Light.at(seconds: F64) -> Light {
  phase = fract(F32(seconds / day_seconds) + start_of_play)
  is_day = phase < daytime_share
  crossed = if is_day {
    phase / daytime_share
  } else {
    (phase - daytime_share) / (1 - daytime_share)
  }

  height = sin(crossed * pi)
  day: F32 = if is_day { smoothstep(0.05, 0.65, height) } else { 0 }
  night: F32 = if is_day { 0 } else { smoothstep(0, 0.55, height) }
  color = if is_day {
    rgb(2.2, 0.8, 0.3).mix(rgb(1.75, 1.55, 1.25), day)
  } else {
    rgb(0.17, 0.3, 0.62)
  }

  sun = color * smoothstep(0, 0.2, height)
  Light {
    time: F32(seconds),
    night,
    sunshine: if is_day { saturate(sun.r + sun.b * 0.2) } else { 0 },
    toward_sun: vec3(-cos(crossed * pi), -0.12 - height * 0.85, 0.62).normalize_or_zero(),
    sun,
    ambient: rgb(0.36, 0.25, 0.46)
      .mix(rgb(0.36, 0.37, 0.58), day)
      .mix(rgb(0.05, 0.085, 0.24), night),
    zenith: rgb(0.1, 0.09, 0.3)
      .mix(rgb(0.05, 0.26, 0.72), day)
      .mix(rgb(0.003, 0.007, 0.035), night),
    horizon: rgb(1.2, 0.45, 0.3).mix(rgb(1.05, 0.92, 0.78), day).mix(rgb(0.03, 0.06, 0.15), night),
  }
}

// How a surface of this color looks when `exposure` of the sunlight reaches it.
pub fn Light.on(self, color: Rgb, exposure: F32) -> Rgb {
  @as_seen(color) * (@ambient + @sun * exposure)
}

// The eye loses most of its sense of color at night. Without this, moonlit red rock looks like mud.
pub fn Light.as_seen(self, color: Rgb) -> Rgb {
  color.mix(gray(color.r * 0.2 + color.g * 0.4 + color.b * 0.3), @night * 0.55)
}

test "the light never jumps, even when the moon takes over from the sun" {
  for tenth in 0..4000 {
    (now, next) = (Light.at(F64(tenth) / 10.0), Light.at(F64(tenth + 1) / 10.0))
    expect (now.sun.r * now.toward_sun.x - next.sun.r * next.toward_sun.x).abs() < 0.05
    expect (now.sunshine - next.sunshine).abs() < 0.05
    expect (now.horizon.r - next.horizon.r).abs() < 0.05
  }
}

test "there's no sunshine from sunset to sunrise" {
  for second in 0..200 {
    expect (Light.at(F64(second) + 0.5).sunshine == 0) == (114 <= second < 166)
  }
}
