// What grows in each garden, built out of sprigs. Sizes are in meters, and y runs down.
import random { Rng }
import shading { Rgb, Vec2, abs, direction, mix, rgb, vec2 }
import ../camera { meters }
import ../ground { Garden }
import ./sprig { Sprig }

const bark = rgb(0.27, 0.15, 0.08)
const deep_green = rgb(0.012, 0.085, 0.03)
const fresh_green = rgb(0.15, 0.4, 0.035)
const half_width = meters(ground.garden_half_width)

const blossom = Sprig {
  shape: :flower,
  reach: vec2(0, 0.6),
  width: 0.6,
  color: rgb(1.1, 0.6, 0.68),
}

const fruit = Sprig { ..blossom, shape: :fruit, color: rgb(1.2, 0.3, 0.01) }

// Sprigs are added to the plant whose root is at `root`, in the order that they're drawn.
type Planter { sprigs: List<Sprig> = [], garden: Garden, root: Vec2 = vec2(0, 0), rng: Rng }

pub fn all_sprigs() -> List<Sprig> {
  Garden.all.flat_map(garden => {
    var planter = Planter { garden, rng: random.new(Int(garden) + 3) }
    planter.plant_crop()
    planter.plant_undergrowth()
    planter.sprigs
  })
}

fn Planter.plant_crop(edit self) {
  match @garden {
    :almonds => @orchard(2.7, blossom)
    :oranges => @orchard(2.1, fruit)
    :jacarandas => @orchard(3, Sprig { ..blossom, color: rgb(0.3, 0.17, 0.95) })
    :dates => for k in 0..4 { @palm(F32(k) * 2.4 - 3.6, 6.5 + F32(k * 3 % 4) * 1.6) }
    :sunflowers => for k in 0..17 { @sunflower(F32(k) * 0.7 - 5.6) }
    :lavender => @flower_bed(rgb(0.32, 0.14, 0.85), vec2(0.26, 1.2))
    :roses => @flower_bed(rgb(0.95, 0.025, 0.08), vec2(0.6, 0.6))
  }
}

fn Planter.dig_at(edit self, x: F32) {
  @root = vec2(meters(@garden.x) + x, meters(@garden.soil_level))
}

fn Planter.add(edit self, sprig: Sprig) {
  @sprigs.push(Sprig { ..sprig, root: @root, garden: u32(Int(@garden)) })
}

fn Planter.between(edit self, low: F32, high: F32) -> F32 { mix(low, high, F32(@rng.float())) }

fn Planter.scatter(edit self, radius: F32) -> Vec2 {
  direction(@between(0, 6.283)) * (radius * @between(0, 1).sqrt())
}

// The direction that's this many radians clockwise from straight up.
fn leaning(angle: F32) -> Vec2 { vec2(0, -1).rotate(direction(angle)) }

// `sunniness` runs from 0.0 for a leaf in the shade to 1.0.
fn Planter.leaf(edit self, base: Vec2, reach: Vec2, width: F32, sunniness: F32) {
  color = deep_green.mix(fresh_green, sunniness.clamp(0, 1) * @between(0.5, 1))
  opens_at = @between(0.02, 0.6)
  @add(Sprig { shape: :leaf, base, reach, width, color, opens_at })
}

fn Planter.bloom(edit self, base: Vec2, crop: Sprig) {
  (color, opens_at) = (crop.color * @between(0.55, 1.15), @between(0.66, 0.86))
  @add(Sprig { ..crop, base, color, opens_at })
}

// ## Trees

fn Planter.orchard(edit self, trunk_height: F32, crop: Sprig) {
  @dig_at(-2.8)
  @branch(vec2(0, 0), -0.1, trunk_height, 4, crop)
  @dig_at(3.4)
  @branch(vec2(0, 0), 0.12, trunk_height * 0.8, 4, crop)
}

fn Planter.branch(edit self, base: Vec2, angle: F32, length: F32, forks_left: Int, crop: Sprig) {
  reach = leaning(angle) * length
  width = 0.14 + F32(forks_left) * 0.12
  @add(Sprig { shape: :wood, base, reach: reach * 1.05, width, color: bark })
  if forks_left > 0 {
    for side in 0..2 {
      (turn, shrink) = ((F32(side) - 0.5) * @between(0.6, 1.4), @between(0.62, 0.85))
      @branch(base + reach, angle + turn, length * shrink, forks_left - 1, crop)
    }
  }

  if forks_left < 3 { @tuft(base + reach, crop) }
}

fn Planter.tuft(edit self, center: Vec2, crop: Sprig) {
  for _ in 0..16 {
    (offset, angle) = (@scatter(0.9), @between(-2.5, 2.5))
    @leaf(center + offset, leaning(angle) * 0.8, 0.42, 0.5 - offset.y * 0.7)
  }

  for _ in 0..(if crop.shape == :fruit { 1 } else { 10 }) {
    offset = @scatter(1.15)
    @bloom(center + offset - vec2(0, 0.5), crop)
  }
}

fn Planter.palm(edit self, x: F32, height: F32) {
  @dig_at(x)
  var top: Vec2 = vec2(0, 0)
  for ring in 0..14 {
    reach = leaning(x * 0.008 * F32(ring)) * (height / 14)
    color = bark * (1 + F32(ring % 2) * 0.4)
    @add(Sprig { shape: :wood, base: top, reach: reach * 1.1, width: 0.62, color })
    top += reach
  }

  for k in 0..11 { @frond(top, F32(k - 5) * 0.4 + x * 0.04) }
  for _ in 0..7 {
    offset = @scatter(0.55)
    @bloom(top + offset, fruit)
  }
}

fn Planter.frond(edit self, crown: Vec2, angle: F32) {
  color = deep_green.mix(fresh_green, @between(0.6, 1) - abs(angle) * 0.22)
  for k in 0..32 {
    along = F32(k) / 32
    offset = leaning(angle) * (along * 3.6) + vec2(0, along * along * 1.4)
    heading = (leaning(angle) * 3.6 + vec2(0, along * 2.8)).normalize_or_zero()
    reach = heading.rotate(direction(F32(k % 2) * 1.3 - 0.65)) * (1 - along * 0.45)
    (droop, opens_at) = (vec2(offset.x * -0.45, along * along * 2), along * 0.5 - 0.45)
    @add(Sprig { shape: :leaf, base: crown + offset, reach, width: 0.24, color, droop, opens_at })
  }
}

fn Planter.cypress(edit self, x: F32, height: F32) {
  @dig_at(x)
  @add(Sprig { shape: :wood, reach: vec2(0, -height * 0.8), width: 0.3, color: bark })
  for k in 0..220 {
    (up, side) = (1 - F32(k) / 240, @between(-1, 1))
    (base, reach) = (vec2(side * (1 - up * up) * 0.9, -up * height), leaning(side * 0.3) * 1.1)
    (color, opens_at) = (deep_green.mix(fresh_green, max(0.1 - side * 0.3, 0)), @between(-0.4, 0.4))
    @add(Sprig { shape: :leaf, base, reach, width: 0.4, color, opens_at })
  }
}

// ## Flowers

fn Planter.sunflower(edit self, x: F32) {
  @dig_at(x)
  stem = leaning(x * 0.02) * @between(2, 5.2)
  @add(Sprig { shape: :leaf, reach: stem, width: 0.22, color: fresh_green, opens_at: -0.07 })
  for k in 1..7 {
    @leaf(stem * (F32(k) / 8), leaning(F32(k % 2) * 2.4 - 1.2) * 1.1, 0.55, 0.7)
  }

  petals = Sprig { ..blossom, reach: vec2(0, 1.5), width: 1.5, color: rgb(1.5, 0.8, 0.02) }
  @bloom(stem - petals.reach / 2, petals)
  @bloom(stem + petals.reach / 2, Sprig { ..petals, reach: petals.reach * -1 })
  @bloom(stem - fruit.reach / 2, Sprig { ..fruit, color: bark * 0.2 })
}

// Low mounds in front of two cypresses. `size` is the width and the length of each flower.
fn Planter.flower_bed(edit self, color: Rgb, size: Vec2) {
  @cypress(-3.2, 9.5)
  @cypress(2.6, 7)
  for mound in 0..5 {
    @dig_at(F32(mound) * 2.4 - 4.8)
    radius = @between(1.8, 3.2)
    for k in 0..90 {
      (outward, distance) = (leaning(@between(-1.2, 1.2)), @between(0.1, 1))
      base = outward * vec2(0.7, 1) * (distance * radius)
      if k < 64 {
        @leaf(base, outward * 0.8, 0.4, distance * 0.7)
      } else {
        @bloom(base, Sprig { ..blossom, reach: outward * size.y, width: size.x, color })
      }
    }
  }
}

// Grass comes first, and then vines that creep down the terrace's wall.
fn Planter.plant_undergrowth(edit self) {
  @dig_at(0)
  for _ in 0..170 {
    base = vec2(@between(-half_width, half_width), 0.2)
    reach = leaning(@between(-0.5, 0.5)) * @between(0.6, 1.4)
    (color, opens_at) = (fresh_green * @between(0.5, 1.3), @between(-0.12, 0.2))
    @add(Sprig { shape: :leaf, base, reach, width: 0.22, color, opens_at })
  }

  for _ in 0..13 {
    x = @between(-half_width, half_width)
    for k in 0..4 + @rng.below(16) {
      (base, reach) = (vec2(x, F32(k) * 0.2), leaning(@between(1.8, 4.5)) * 0.65)
      color = deep_green.mix(fresh_green, @between(0.1, 0.8))
      @add(Sprig { shape: :leaf, base, reach, width: 0.4, color, opens_at: 0.2 + F32(k) * 0.035 })
    }
  }
}
