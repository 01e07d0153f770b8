// The game between the page and the world. It holds what the player asks for until frames.stet
// brings the world, does it, and reports on the world for the page to show.
import ./challenges { Challenge }
import ./device
import ./history { History }
import ./keeping
import ./messages
import ./moves { Move }
import ./refusals { refusal_at }
import ./report { Report }
import ./world { World }

pub var report = Report(World(1))
pub var shows_air = false
var waiting_moves: List<Move> = []

// A challenge that has been chosen, and hasn't been opened yet.
var chosen: Challenge? = none

// A move that's waiting for the next frame counts, since it may make a notch or a ledge.
pub live has_work_to_lose =
  not @report.is_untouched() or @waiting_moves.any(move => move.may_add_work)

// What has to be kept can't wait for a frame, which never comes if the tab is reloaded or hidden
// first.
pub live cannot_wait = @waiting_moves.any(move => move.ends_gesture) or @chosen is not none

// ## What the page calls

pub fn toggle_air() { @shows_air = not @shows_air }

pub fn send(move: Move) {
  if device.has_gpu == true { @waiting_moves.push(move) }
}

pub fn choose(challenge: Challenge) { @chosen = challenge }

// ## What frames.stet calls

pub fn open_first() -> World { open(keeping.recall_choice(), History()) }

// The gesture that's under way is kept in the challenge where it began.
pub fn open_chosen(edit world: World) {
  if @chosen.take() is some(challenge) and challenge != world.challenge() {
    make_move(edit world, :leave)
    keeping.keep_choice(challenge)
    world = open(challenge, world.history)
  }
}

fn open(challenge: Challenge, take history: History) -> World {
  world = World(1, challenge: challenge, layout: keeping.recall(challenge), history: history)
  report_on(world)
  world
}

pub fn make_moves(edit world: World) {
  // Pointing goes on all the time, so it waits for the regular report.
  is_report_due = @waiting_moves.any(move => move is not :point(_))
  for move in replace(edit @waiting_moves, []) { make_move(edit world, move) }
  if is_report_due { report_on(world) }
}

fn make_move(edit world: World, move: Move) {
  if move is :press(at, :shape) and refusal_at(at, world.waterfall) is some(refusal) {
    messages.explain(refusal)
  }

  for part in move.parts(world) {
    world.apply(part)
    if part.ends_gesture { keeping.keep_if_changed(world.waterfall) }
  }
}

pub fn step(edit world: World) {
  was_won = world.countdown.is_won()
  world.step()
  if not was_won and world.win() is some(win) {
    messages.announce_win(win, keeping.keep_if_best(win))
    report_on(world)
  }
}

pub fn report_on(world: World) { @report = Report(world) }
