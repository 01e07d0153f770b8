// The running game. It passes the player's moves to the world, steps it 60 times a second, and
// draws it on each frame.
import browser
import gpu
import graphics
import widgets/toasts
import ./challenges { Challenge }
import ./drops { ticks_a_second }
import ./history { History }
import ./keeping
import ./moves { Move }
import ./refusals { Refusal, refusal_at }
import ./report { Report }
import ./scene/painter { Painter }
import ./world { Win, World }

const tick_ms = 1000.0 / F64(ticks_a_second)
const report_interval_ms = 200.0

pub var has_gpu: Bool? = none
pub var report = Report(World(1))
pub var shows_air = false
var moves: List<Move> = []
var gpus_lost = 0
var outlines_rock = false

// A challenge that has been chosen, and hasn't been opened yet.
var chosen: Challenge? = none

// The time of a frame that hasn't been played yet.
var due_frame: F64? = none

// A move that's waiting for the next frame counts, since it may make a notch or a ledge.
pub live has_work_to_lose = not @report.is_untouched() or @moves.any(move => move.may_add_work)

pub fn toggle_air() { @shows_air = not @shows_air }

pub fn send(move: Move) {
  if @has_gpu == true { @moves.push(move) }
}

pub fn choose(challenge: Challenge) { @chosen = challenge }

// A browser may take its GPU away, as after a long sleep, and then have none for a while.
task find_gpu {
  loop {
    @has_gpu = await gpu.start()
    if @has_gpu == true {
      await gpu.lost()

      // No moves are taken without a GPU, not even a release, so the hand lets go now.
      send(:leave)
      @has_gpu = none
      @gpus_lost += 1
    }

    await sleep(2s)
  }
}

task watch_frames {
  loop { @due_frame = await Window.next_frame() }
}

// The world isn't in a var, since the page would then search all of its drops for changes.
pub fn run(canvas: HTMLCanvasElement) {
  var world = open(keeping.recall_choice(), History())
  @report = Report(world)
  loop {
    _ = await play_until_frame(edit world)
    if @has_gpu == true { await run_on_gpu(edit world, canvas) }
  }
}

fn open(challenge: Challenge, take history: History) -> World {
  World(1, challenge: challenge, layout: keeping.recall(challenge), history: history)
}

// Returns if the GPU is lost, even when there's a new one by the next frame, as in a hidden tab.
fn run_on_gpu(edit world: World, canvas: HTMLCanvasElement) {
  lost_before = @gpus_lost
  var painter = Painter()
  var last_frame = await play_until_frame(edit world), last_report = 0.0, unspent = tick_ms / 4.0
  loop {
    now = await play_until_frame(edit world)
    if @gpus_lost != lost_before { return }

    // Ticks are all the same length. A hidden tab gets no frames, so the gap is limited.
    unspent = min(unspent + now - last_frame, 6.25 * tick_ms)
    last_frame = now
    while unspent >= tick_ms {
      step(edit world)
      unspent -= tick_ms
    }

    if now - last_report >= report_interval_ms { (@report, last_report) = (Report(world), now) }
    graphics.resize_to_display(canvas)
    painter.draw(canvas, world, @shows_air, @outlines_rock)
  }
}

fn step(edit world: World) {
  was_won = world.countdown.is_won()
  world.step()
  if not was_won and world.win() is some(win) {
    celebrate(win, keeping.keep_if_best(win))
    @report = Report(world)
  }
}

fn celebrate(win: Win, is_new_best: Bool) {
  won = "You won {win.challenge.title} with {win.cliff.spans.size.with_noun("ledge", "ledges")}"
  toasts.show(
    if is_new_best { "{won}, a new best!" } else { "{won}. Your best stands." },
    kind: :success,
  )
}

// Makes the player's moves, and returns the time of the next frame. The end of a gesture doesn't
// wait for that frame, which never comes if the tab is reloaded or hidden first.
fn play_until_frame(edit world: World) -> F64 {
  loop {
    await until @due_frame is not none
      or @moves.any(move => move.ends_gesture)
      or @chosen is not none
    is_report_due = @moves.any(move => move is not :point(_))
    for move in replace(edit @moves, []) { make_move(edit world, move) }
    if is_report_due { @report = Report(world) }
    if @chosen.take() is some(challenge) and challenge != world.challenge() {
      make_move(edit world, :leave)
      keeping.keep_choice(challenge)
      world = open(challenge, world.history)
      @report = Report(world)
    }

    if @due_frame.take() is some(now) { return now }
  }
}

fn make_move(edit world: World, move: Move) {
  if move is :press(at, :shape) and refusal_at(at, world.waterfall) is some(refusal) {
    explain(refusal)
  }

  for part in move.steps(world) {
    world.apply(part)
    if part.ends_gesture { keeping.keep_if_changed(world.waterfall) }
  }
}

// A toast with a button goes when its action is restarted, so these never pile up.
action explain(refusal: Refusal) {
  restart if running

  @outlines_rock = refusal == :weak_rock
  _ = await toasts.show_with_button(refusal.reason, "OK", duration: 3s)
  @outlines_rock = false
}
