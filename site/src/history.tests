import ./hand
import ./helpers/places { at_meters }
import ./helpers/random_play { Column, Gesture, Pause, Row, grid_point, perform }
import ./helpers/worlds { drag, in_bloom, run_for }
import ./ledge { Film, Ledge }
import ./world { World }

fn water_on(ledges: [Ledge]) -> List<(Film, Film)> {
  ledges.map(ledge => (ledge.leftward, ledge.rightward))
}

// `slide` goes on with whatever gesture is under way. `reopen` comes back to the present challenge,
// where another tab has kept a cliff, which may be just like the one that was left.
type Step =
  | make(Gesture)
  | slide(Column, Row)
  | let_go
  | undo
  | choose(Challenge)
  | reopen(theirs: Gesture, is_from_bare: Bool)

type Steps = List<(Step, Pause)> where it.size <= 24

// The cliffs that a challenge has had, from the first. It notes one if it differs from the last.
fn note(edit cliffs: List<Layout>, played: World) {
  if cliffs.last() != Layout(played.waterfall) { cliffs.push(Layout(played.waterfall)) }
}

test "Undo agrees with a list of the cliffs that each challenge has had" (steps: Steps) {
  set_time_limit(4m)
  var played = World(1), model = Challenge.all.map(_ => List.filled(1, Layout.bare()))
  for (step, pause) in steps {
    edit cliffs = model[Int(played.challenge())]
    match step {
      :undo | :make(:other(:undo)) => {
        note(edit cliffs, played)
        if cliffs.size > 1 { _ = cliffs.pop() }
        played.apply(:undo)
        expect Layout(played.waterfall) == cliffs.last()
      }
      :slide(column, row) => played.apply(:point(grid_point(column, row)))
      :make(:other(:point(at))) => played.apply(:point(at))
      :make(gesture) => {
        note(edit cliffs, played)
        perform(edit played, gesture)
      }
      :let_go => {
        played.apply(:release)
        note(edit cliffs, played)
      }
      :choose(other) => {
        played.apply(:leave)
        note(edit cliffs, played)
        layout = model[Int(other)].last() else panic("each has a first cliff")
        played = World(1, challenge: other, layout: layout, history: played.history)
      }
      :reopen(gesture, is_from_bare) => {
        played.apply(:leave)
        note(edit cliffs, played)
        (challenge, left) = (played.challenge(), Layout(played.waterfall))
        var theirs =
          World(1, challenge: challenge, layout: if is_from_bare { Layout.bare() } else { left })
        perform(edit theirs, gesture)
        layout = Layout(theirs.waterfall)
        if layout != left { cliffs = [layout] }
        played = World(1, challenge: challenge, layout: layout, history: played.history)
      }
    }

    for _ in 0..pause.ticks { played.step() }
    had = model[Int(played.challenge())]
    expect played.can_undo() == (had.size > 1 or had[0] != Layout(played.waterfall))
  }

  // It goes all the way back, one change at a time.
  var cliffs_left = copy model[Int(played.challenge())]
  note(edit cliffs_left, played)
  for cliff in reverse cliffs_left[..cliffs_left.size - 1] {
    played.apply(:undo)
    expect Layout(played.waterfall) == cliff
  }

  expect not played.can_undo()
}

test "taking back a gesture leaves the water on every ledge that it didn't touch" (
  from: (Column, Row),
  to: (Column, Row),
  tool: hand.Tool,
) {
  set_time_limit(4m)
  var played = World(1)
  played.apply(:build(:example))
  run_for(edit played, 2)
  at = grid_point(from.0, from.1)
  touched = hand.target_at(at, played.waterfall).ledge_index()
  perform(edit played, :drag(from.0, from.1, to.0, to.1, tool))
  played.step()

  // The Example itself isn't to be taken back.
  if Layout(played.waterfall) == Layout(example().waterfall) { return }
  var before = water_on(played.waterfall.ledges)
  played.apply(:undo)
  var after = water_on(played.waterfall.ledges)
  if touched is some(index) {
    _ = after.remove(index)
    if tool == :shape { _ = before.remove(index) }
  }

  expect after == before[..if touched is none { 10 } else { 9 }]
}

fn example() -> World {
  var played = World(1)
  played.apply(:build(:example))
  played
}

test "a ledge that's dragged exactly onto a later one doesn't take its water when it goes back" {
  var played = World(1)
  for x in [30.0, -5.0] { drag(edit played, ((x, 25.0), (x + 10.0, 25.0))) }
  run_for(edit played, 2)
  drag(edit played, ((35.0, 25.0), (0.0, 25.0)))
  [moved, wet] = copy played.waterfall.ledges else panic("there are two ledges")
  expect moved.span == wet.span and moved.leftward != wet.leftward

  played.apply(:undo)
  expect played.waterfall.ledges[1] == wet
}

test "of two ledges in one place, Mend takes the later, and Undo leaves the earlier its water" {
  var played = World(1)
  for x in [-5.0, 30.0] { drag(edit played, ((x, 25.0), (x + 10.0, 25.0))) }
  drag(edit played, ((35.0, 25.0), (0.0, 25.0)))
  run_for(edit played, 2)
  [wet, dry] = copy played.waterfall.ledges else panic("there are two ledges")
  expect wet.span == dry.span and wet.leftward != dry.leftward

  played.apply(:press(at_meters(0.0, 25.0), :mend))
  played.apply(:undo)
  expect played.waterfall.ledges == [wet, Ledge { span: dry.span }]
}

test "taking back a stray tap leaves the Example's water as it is, and its gardens in bloom" {
  set_time_limit(4m)
  var played = example()
  run_for(edit played, 40)
  drag(edit played, ((-42.0, 25.0), (-42.0, 25.0)))
  played.step()
  before = copy played
  expect before.waterfall.ledges.size == 11

  played.apply(:undo)
  expect played.waterfall.ledges == before.waterfall.ledges[..10]
  expect played.waterfall.drops == before.waterfall.drops and played.light() == before.light()
  for _ in 0..30 * 60 {
    played.step()
    expect in_bloom(played).size == 7
  }
}

test "taking back Example leaves the water on the ledges that both cliffs have" {
  var played = example()
  for at in [at_meters(-27.5, 44), at_meters(25, 44.3)] { played.apply(:press(at, :mend)) }
  played.apply(:build(:example))
  run_for(edit played, 3)
  before = water_on(played.waterfall.ledges)
  played.apply(:undo)
  expect water_on(played.waterfall.ledges) == before[..1] + before[2..7] + before[8..]
}

test "a thousand changes can all be taken back" {
  set_time_limit(2m)
  var played = World(1)
  drag(edit played, ((0.0, 30.0), (10.0, 30.0)))
  for k in 0..999 {
    drag(edit played, ((5.0, 30.0 + F64(k) / 50.0), (5.0, 30.02 + F64(k) / 50.0)))
  }

  for k in reverse 0..1000 {
    expect played.waterfall.ledges[0].span.left.y == 30_000 + k * 20
    played.apply(:undo)
  }

  expect played.waterfall.ledges == [] and not played.can_undo()
}
