import ./challenges { Challenge }
import ./helpers/places { at_meters }
import ./helpers/solutions { spare }
import ./helpers/worlds { drag, in_bloom, notch, run_for, solved }
import ./world { World }

// Steps until the countdown shows this many seconds, which has to be within a minute.
fn run_until_left(edit world: World, seconds: Int) {
  for _ in 0..3600 {
    if world.countdown.seconds_left() == seconds { return }
    world.step()
  }

  panic("the countdown never showed {seconds}")
}

fn ticks_until_won(edit world: World) -> Int {
  for ticks in 0..=3600 {
    if world.countdown.is_won() { return ticks }
    world.step()
  }

  panic("it wasn't won within a minute")
}

test "each challenge can be won within a minute" {
  set_time_limit(10m)
  (challenge, ledges) = each(
    (Challenge.far_corners, 4),
    (Challenge.gale, 2),
    (Challenge.drought, 4),
    (Challenge.hard_rock, 6),
    (Challenge.whole_oasis, 6),
  )
  var world = solved(challenge)
  expect ticks_until_won(edit world) > 1800
  win = world.win() else panic("there's no win")
  expect win.challenge == challenge and win.cliff == Layout(world.waterfall)
  expect win.cliff.spans.size == ledges
}

test "First Water is won 30 seconds after its last garden blooms, to the tick" {
  set_time_limit(10m)
  var world = World(1, challenge: :first_water)
  for x in [-15.0, 15.0] { notch(edit world, x) }
  for _ in 0..120 {
    run_for(edit world, 1)
    expect world.countdown.seconds_left() is none and world.win() is none
  }

  expect in_bloom(world) == [:oranges, :sunflowers]
  notch(edit world, 0.0)
  for _ in 0..1800 {
    if not in_bloom(world).has(:dates) { world.step() }
  }

  expect ticks_until_won(edit world) == 1800
}

test "a drag that puts a ledge back starts it over, even within a tick, and a mere press doesn't" {
  set_time_limit(10m)
  var world = solved(:far_corners)
  drag(edit world, spare)
  run_until_left(edit world, 20)
  before = Layout(world.waterfall)

  // It presses the sky, the spare, and bare rock with no ledge left, and holds a full notch.
  for place in [(0.0, 3.0), (0.0, 65.0), (0.0, 45.0)] { drag(edit world, (place, place)) }
  notch(edit world, 18.0)
  expect world.countdown.seconds_left() == 19

  world.apply(:press(at_meters(0.0, 65.0), :shape))
  for y in [68.0, 65.0] { world.apply(:point(at_meters(0.0, y))) }
  expect Layout(world.waterfall) == before and ticks_until_won(edit world) == 1800
}

test "each chip starts it over while the lip is held, and a change takes a win away" {
  set_time_limit(10m)
  var world = solved(:first_water)
  _ = ticks_until_won(edit world)
  world.apply(:press(at_meters(1.5, 17.0), :shape))
  expect world.win() is none
  for _ in 0..5 { world.step() }
  expect world.waterfall.lip.depths[15] == 11 and world.countdown.ticks_held == 0
}

test "Free play is never won" {
  set_time_limit(10m)
  var world = World(1)
  world.apply(:build(:example))
  run_for(edit world, 25)
  expect in_bloom(world).size == 7 and world.countdown.ticks_held == 0
}

type Ticks = Int where 1 <= it <= 2000
type Spell = bloom(Ticks) | wilt | reshape

test "it agrees with a list of all that has happened" (spells: List<Spell>) {
  var cliff = Layout.bare(), countdown = Countdown(cliff)

  // The lengths of the runs of bloom since the last change. The last is still going.
  var runs: List<Int> = [0]
  for spell in spells {
    match spell {
      :bloom(ticks) => {
        for _ in 0..ticks { countdown.tick(true) }
        runs[runs.size - 1] += ticks
      }
      :wilt => {
        countdown.tick(false)
        runs.push(0)
      }
      :reshape => {
        cliff.depths[0] = (cliff.depths[0] + 1) % 13
        runs = [0]
      }
    }

    countdown.watch(cliff)
    (is_won, held) = (runs.any(run => run >= 1800), runs[runs.size - 1])
    expect countdown.is_won() == is_won
    expect countdown.seconds_left() == if is_won or held == 0 { none } else { some(30 - held / 60) }
  }
}
