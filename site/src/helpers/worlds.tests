// Plays a world without the page. Places are in meters.
import ../challenges { Challenge }
import ../drops { ticks_a_second }
import ../ground { Garden }
import ../ledge { Ledge }
import ../world { World }
import ./places { Stroke, at_meters }
import ./solutions { solution }

pub fn run_for(edit world: World, seconds: Int) {
  for _ in 0..seconds * ticks_a_second { world.step() }
}

pub fn drag(edit world: World, stroke: Stroke) {
  (from, to) = stroke
  world.apply(:press(at_meters(from.0, from.1), :shape))
  world.apply(:point(at_meters(to.0, to.1)))
  world.apply(:release)
}

// Holds the lip for a second, which chips a full notch.
pub fn notch(edit world: World, x: F64) {
  world.apply(:press(at_meters(x, 17), :shape))
  run_for(edit world, 1)
  world.apply(:release)
}

// The challenge's solution has just been built.
pub fn solved(challenge: Challenge) -> World {
  var world = World(1, challenge: challenge)
  design = solution(challenge)
  for x in design.notches { notch(edit world, x) }
  for stroke in design.strokes { drag(edit world, stroke) }
  world
}

pub fn in_bloom(world: World) -> List<Garden> {
  Garden.all.filter(garden => world.gardens.bed(garden).is_in_bloom())
}

// In microliters.
pub fn held_on(ledge: Ledge) -> Int { ledge.leftward.sum() + ledge.rightward.sum() }
