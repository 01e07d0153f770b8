// The cacti and dry grasses that live on the dunes without any help.
import shading { Vec2, direction, random, rgb, vec2 }
import ./sprig { Sprig }

const cactus_green = rgb(0.075, 0.15, 0.06)

// The x and y of each cactus's root, and its height, in meters.
const cacti: List<(F32, F32, F32)> = [
  (-97, 89, 6), (-63, 89, 5), (-76, 97, 12), (62, 90, 6.5), (88, 88, 4), (77, 100, 14),
  (-38, 122, 16),
]

pub fn all_sprigs() -> List<Sprig> {
  var sprigs = List<Sprig>()
  for k in 0..90 {
    root = vec2(random(2 * k) * 240 - 120, 90 + random(2 * k + 1).powi(2) * 50)
    sprigs.append(tussock(root, k))
  }

  for (x, y, height) in cacti { sprigs.append(cactus(vec2(x, y), height)) }
  sprigs
}

// A tussock that's lower in the picture is nearer, and so larger.
fn tussock(root: Vec2, seed: Size) -> List<Sprig> {
  size = (root.y - 80) * 0.075
  [shade(root, size * 2)] + List.filled_by(13, k => {
    luck = random(seed * 13 + k)
    reach = direction(F32(k) * 0.18 - 2.65) * (size * (0.6 + luck * 0.7))
    color = rgb(0.2, 0.12, 0.04).mix(rgb(0.5, 0.38, 0.14), luck)
    Sprig { shape: :wood, root, reach, width: 0.13, color }
  })
}

fn cactus(root: Vec2, height: F32) -> List<Sprig> {
  var sprigs: List<Sprig> = [shade(root, height * 0.5)]
  width = height * 0.11
  for (side, fork) in [(F32(-1), F32(0.33)), (1, 0.48)] {
    shoulder = root - vec2(0, height * fork)
    elbow = shoulder + vec2(side * 0.17, -0.05) * height
    sprigs.append(limb(shoulder, elbow, width * 0.7))
    sprigs.append(limb(elbow, elbow - vec2(0, height * 0.28), width * 0.75))
  }

  sprigs + limb(root, root - vec2(0, height), width)
}

// A limb has a round tip, and a pale rib along it.
fn limb(from: Vec2, to: Vec2, width: F32) -> List<Sprig> {
  body = Sprig { shape: :wood, root: from, reach: to - from, width, color: cactus_green }
  [
    Sprig { ..body, shape: :fruit, root: to - vec2(0, width / 2), reach: vec2(0, width) },
    body,
    Sprig { ..body, width: width * 0.25, color: cactus_green * 1.6 },
  ]
}

fn shade(root: Vec2, length: F32) -> Sprig {
  reach = vec2(length, 0)
  Sprig {
    shape: :fruit,
    root: root - reach / 2,
    reach,
    width: length / 6,
    color: rgb(0.33, 0.13, 0.07),
  }
}
