// The creatures that come to a garden in bloom: doves and butterflies by day, and fireflies at
// night. They have no state, since the time and the garden's growth say where each one is.
import graphics { Fragment }
import shading {
  Quad, Rgb, Rgba, Vec2, abs, cos, exp, random, rgb, saturate, sin, smoothstep, vec2,
}
import ../camera { meters }
import ../daylight { Light }
import ../gardens { Gardens }
import ../ground { Garden }

table Species | per_garden: Int | wingspan: F32 {
  dove        | 3               | 2.6
  butterfly   | 5               | 1.1
  firefly     | 22              | 2.4
}

// `presence` fades it in from 0.0 to 1.0, and `luck` is a random number that sets it apart.
pub data Creature { species: Species, at: Vec2, presence: F32, luck: F32 }

pub fn creatures(gardens: Gardens, light: Light) -> List<Creature> {
  var all = List<Creature>()
  for garden in Garden.all {
    home = vec2(meters(garden.x), meters(garden.soil_level))
    for species in Species.all {
      awake = if species == :firefly { light.night } else { 1 - light.night }
      presence = smoothstep(0.7, 0.95, gardens.bed(garden).growth) * awake
      if presence == 0 { continue }
      for k in 0..species.per_garden {
        luck = random(Int(garden) * 100 + k)
        at = if species == :dove { wheel(light.time, luck) } else { home + flit(light.time, luck) }
        all.push(Creature { species, at, presence, luck })
      }
    }
  }

  all
}

// The doves follow one another in wide loops across the cliff.
fn wheel(time: F32, luck: F32) -> Vec2 {
  lagging = time - luck * 5
  route = vec2(sin(lagging * 0.14) * 66, 36 + sin(lagging * 0.23) * 22)
  route + vec2(sin(time * 0.5 + luck * 70), cos(time * 0.4 + luck * 190)) * 5
}

fn flit(time: F32, luck: F32) -> Vec2 {
  own = time * (0.2 + luck * 0.2) + luck * 300
  vec2(
    sin(own) * 7 + sin(own * 5.3) * 0.7,
    -3.5 - luck * luck * 16 + cos(own * 1.7) * 2.5 + sin(own * 9) * 0.4,
  )
}

pub fn Creature.quad(self, time: F32) -> Quad {
  Quad.rectangle(@at, vec2(1, 1) * @species.wingspan, cos(time * 0.7 + @luck * 4) * 0.45)
}

// The result is premultiplied.
pub fn Creature.color_at(self, pixel: Fragment, light: Light) -> Rgba {
  // They're all the same on both sides.
  on = vec2(abs(pixel.uv.x * 2 - 1), pixel.uv.y * 2 - 1)
  beat = light.time + @luck * 50
  color = match @species {
    :dove => light.on(rgb(0.95, 0.92, 0.88), 0.8).opaque() * dove_shape(on, sin(beat * 9))
    :butterfly => light.on(wing_color(@luck), 0.8).opaque() * butterfly_shape(on, sin(beat * 17))
    :firefly => (rgb(1.6, 1.7, 0.25) * firefly_glow(on.length(), sin(beat * 1.6))).with_alpha(0)
  }

  color * @presence
}

fn dove_shape(on: Vec2, flap: F32) -> F32 {
  wing = 0.15 * (1 - on.x * on.x) - abs(on.y - on.x * flap * 0.55 + sin(on.x * 3) * 0.2)
  body = 0.13 - (on * vec2(1, 0.45) - vec2(0, 0.03)).length()
  saturate(max(wing, body) * 16)
}

fn butterfly_shape(on: Vec2, flap: F32) -> F32 {
  spread = vec2(on.x / (0.65 + flap * 0.35), on.y)
  (fore, hind) =
    (0.5 - (spread - vec2(0.48, -0.25)).length(), 0.35 - (spread - vec2(0.3, 0.4)).length())
  saturate(max(fore, hind) * 7)
}

fn wing_color(luck: F32) -> Rgb {
  if luck < 0.6 { rgb(1, 0.4, 0.02) } else { rgb(0.1, 0.5, 1) }
}

fn firefly_glow(distance: F32, pulse: F32) -> F32 {
  (exp(distance * -14) * 4 + smoothstep(1, 0, distance) * 0.05) * smoothstep(-0.6, 0.8, pulse)
}

test "creatures come only to a garden in bloom, and keep their own hours" {
  var gardens = Gardens(), deliveries = ground.Deliveries()
  expect creatures(gardens, Light.at(0.0)).is_empty()

  for _ in 0..200 {
    deliveries.receive(Garden.roses.x, 100_000)
    gardens.grow(deliveries, 0.1)
  }

  (by_day, by_night) = (creatures(gardens, Light.at(0.0)), creatures(gardens, Light.at(140.0)))
  expect by_day.size == 8 and by_day.all(creature => creature.species != :firefly)
  expect by_night.size == 22 and by_night.all(creature => abs(creature.at.x - 30) < 8)
}
