// The whole world as plain values. The files in scene/ draw it.
import ./air { Wind }
import ./challenges { Challenge }
import ./countdown { Countdown }
import ./daylight { Light }
import ./drops { are_kept, ticks_a_second }
import ./gardens { Gardens }
import ./ground { Garden }
import ./hand { Hand, moves_only }
import ./history { History }
import ./layouts { Layout }
import ./moves { Move }
import ./relaying
import ./traces { Traces }
import ./waterfall { Waterfall }

// Things that change slowly aren't worked out at every tick.
const ticks_per_slow_step = 3
const slow_step_seconds = F32(ticks_per_slow_step) / F32(ticks_a_second)

pub type World {
  pub readonly waterfall: Waterfall,
  pub readonly hand: Hand = Hand(),
  pub readonly traces: Traces = Traces(),
  pub readonly gardens: Gardens = Gardens(),
  pub readonly countdown: Countdown,
  pub readonly history: History,

  // The cliff as it was before the gesture that's under way, or as it is if there's none.
  before_gesture: Layout,
  ticks: Size = 0,
}
  // At 60 ticks a second, that's 0.6 liters a second in a drought, and otherwise 1.2.
  claim @waterfall.supplied
    == if @waterfall.challenge == :drought { @ticks * 10_000 } else { @ticks * 20_000 }
  claim every method { @waterfall.challenge == old @waterfall.challenge }
  // The hand never holds a ledge that has gone.
  claim if @hand.held() is some(index) { index < @waterfall.ledges.size }
  claim @waterfall.challenge.allows(@before_gesture)
  // Undo only takes back a change that was made to the cliff that's there.
  claim @history.leads_to(@waterfall.challenge, @before_gesture)
  // No challenge's changes are lost or added to in another.
  claim every method { @history.differs_only_in(@waterfall.challenge, old @history) }
  // A win is earned. The countdown is for the cliff that's there, and is at 0 after any change to
  // it. It gains only a tick at a time, with the wanted gardens in bloom before and after, and only
  // a finished one outlasts a tick without that.
  claim @countdown.cliff == Layout(@waterfall)
  claim if @waterfall.challenge == :free_play { @countdown.ticks_held == 0 }
  claim every method {
    (held, before) = (@countdown.ticks_held, old @countdown.ticks_held)
    is_gained = @ticks == old @ticks + 1
      and are_in_bloom(@waterfall.challenge, old @gardens)
      and are_in_bloom(@waterfall.challenge, @gardens)
    is_kept = before == 1800 or (@ticks == old @ticks and identical(@gardens, old @gardens))
    held == 0
      or (Layout(@waterfall) == Layout(old @waterfall)
        and ((held == before + 1 and is_gained) or (held == before and is_kept)))
  }

spec fn are_in_bloom(challenge: Challenge, gardens: Gardens) -> Bool {
  every garden: Garden {
    if challenge.wants(garden) { gardens.bed(garden).growth >= 0.9 }
  }
}

pub fn World.new(
  seed: u32,
  challenge: Challenge = :free_play,
  layout: Layout = Layout.bare(),
  take history: History = History(),
) -> World {
  proved require challenge.allows(layout)
  claim never panics
  claim terminates

  // It has just these notches and ledges, and the river has brought nothing yet.
  claim Layout(result.waterfall) == layout and result.waterfall.supplied == 0
  claim result.challenge() == challenge and result.countdown.ticks_held == 0

  // Opening it isn't a change. It forgets this challenge's changes if they led to another cliff,
  // as when another tab has kept a newer one, and otherwise forgets none.
  claim result.history.differs_only_in(challenge, old history)
  claim if (old history).leads_to(challenge, layout) {
    identical(result.history, old history) and result.past() == (old history).of(challenge)
  } else {
    result.past().is_empty()
  }

  if not history.leads_to(challenge, layout) { history.forget(challenge) }
  World {
    waterfall: Waterfall(seed, challenge: challenge, layout: layout),
    countdown: Countdown(layout),
    history,
    before_gesture: layout,
  }
}

pub fn World.challenge(self) -> Challenge { @waterfall.challenge }

// Only a world that has been won can make one.
pub type Win { pub readonly challenge: Challenge, pub readonly cliff: Layout }
  claim @challenge != :free_play and @challenge.allows(@cliff)

pub fn World.win(self) -> Win? {
  claim (result is not none) == (@countdown.ticks_held == 30 * 60)
  claim if result is some(win) {
    win.challenge == @challenge() and win.cliff == Layout(@waterfall)
  }

  if @countdown.is_won() { Win { challenge: @challenge(), cliff: @countdown.cliff } } else { none }
}

// Free play has nothing to win.
fn is_goal_met(challenge: Challenge, gardens: Gardens) -> Bool {
  challenge != :free_play
    and Garden.all.all(garden => not challenge.wants(garden) or gardens.bed(garden).is_in_bloom())
}

fn seconds_in(ticks: Size) -> F64 { F64(ticks) / F64(ticks_a_second) }

pub fn World.light(self) -> Light { Light.at(seconds_in(@ticks)) }

// A light breeze that comes and goes, from either side.
fn wind_at(seconds: F64) -> Wind {
  ((seconds * 0.21).sin() * 1300.0 + (seconds * 0.67).sin() * 700.0).to_int_clamped(-2000, 2000)
}

// The cliff before each change that can be taken back, from the oldest. A gesture that's under way
// counts, once it has changed the cliff.
pub spec fn World.past(self) -> [Layout] {
  after_change(@history.of(@challenge()), @before_gesture, Layout(@waterfall))
}

// A change that leaves the cliff as it was doesn't count.
spec fn after_change(past: [Layout], before: Layout, after: Layout) -> [Layout] {
  if after == before { past } else { past + [before] }
}

pub fn World.can_undo(self) -> Bool {
  claim result == (@past().size > 0)

  @history.has_any(@challenge()) or Layout(@waterfall) != @before_gesture
}

pub fn World.apply(edit self, move: Move) {
  claim never panics
  claim terminates

  // No move divides a drop, or brings any water.
  claim are_kept(old @waterfall.drops, @waterfall.drops)
  claim @waterfall.supplied == old @waterfall.supplied

  // The hand knows its ledge by its place in the list. So until the next press it either lets go,
  // or is dragged, keeps the same ledge and moves no other.
  claim if move is not :press(_, _) and @hand.held() is not none {
    move is :point(_) and @hand.held() == old @hand.held()
  }

  claim if move is :point(_) | :release | :leave {
    moves_only(@hand.held(), old @waterfall, @waterfall)
  }

  // From the end of a gesture until the next press, only Clear, Example, Best and Undo change the
  // cliff.
  claim if move.ends_gesture { @hand.is_empty() }
  claim if (old @hand).is_empty() and move is :point(_) | :release | :leave {
    @hand.is_empty() and Layout(@waterfall) == Layout(old @waterfall)
  }

  // A move that leaves the cliff as it was doesn't disturb the countdown.
  claim if Layout(@waterfall) == Layout(old @waterfall) {
    @countdown.ticks_held == old @countdown.ticks_held
  }

  // Best brings back just that cliff.
  claim if move is :build(:best(layout)) and @challenge().allows(layout) {
    Layout(@waterfall) == layout
  }

  // A gesture is one change, from the cliff that its press found, however far it's dragged. So is
  // each Clear, Example or Best.
  spec past = (old self).past()
  spec found = Layout(old @waterfall)
  claim if move is :press(_, _) {
    @history.of(@challenge()) == past and @before_gesture == found
  }

  claim if move is :point(_) {
    identical(@history, old @history) and @before_gesture == old @before_gesture
  }

  claim if move is :release | :leave { @past() == past }
  claim if move is :build(_) { @past() == after_change(past, found, Layout(@waterfall)) }

  claim if move.ends_gesture { @before_gesture == Layout(@waterfall) }

  // Undo gives back exactly the cliff from before the last change, and the one before that is next.
  claim if move is :undo {
    Layout(@waterfall) == (past.last() else found) and @past() == past[..max(past.size - 1, 0)]
  }

  // It disturbs no ledge that stays in place, and time doesn't go back.
  claim if move is :undo {
    relaying.keep_their_water(old @waterfall.ledges, @waterfall.ledges)
      and relaying.are_undisturbed(old @waterfall.ledges, @waterfall.ledges)
  }

  claim @ticks == old @ticks and identical(@gardens, old @gardens)

  if move is not :point(_) { @end_gesture() }
  match move {
    :point(at) => @hand.move_to(at, edit @waterfall)
    :press(at, tool) => @hand.press(at, tool, edit @waterfall)
    :release => {}
    :leave => @hand = Hand()
    :build(design) => {
      layouts.build_spilling_water(edit @waterfall, design)
      built = Layout(@waterfall)
      @history.record(@waterfall.challenge, replace(edit @before_gesture, built), built)
    }
    :undo => if @history.go_back(@challenge()) is some(cliff) {
      layouts.restore_keeping_water(edit @waterfall, cliff)
      @before_gesture = cliff
    }
  }

  @countdown.watch(Layout(@waterfall))
}

// The hand lets go, and all that it has done since its press becomes one change.
fn World.end_gesture(edit self) {
  @hand.release()
  cliff = Layout(@waterfall)
  @history.record(@challenge(), replace(edit @before_gesture, cliff), cliff)
}

pub fn World.step(edit self) {
  claim never panics except [waterfall.run_dry]
  claim terminates

  // It's one tick of the water, and no more.
  claim @waterfall.is_tick_after(old @waterfall)
  claim @waterfall.supplied == old @waterfall.supplied + @challenge().flow()
  claim @hand.held() == old @hand.held() and moves_only(none, old @waterfall, @waterfall)

  // A gesture is still one change, however long it's held.
  claim identical(@history, old @history) and @before_gesture == old @before_gesture

  // Time alone never changes the cliff.
  claim if (old @hand).is_empty() {
    @hand.is_empty() and Layout(@waterfall) == Layout(old @waterfall)
  }

  // Each tick of bloom on an unchanged cliff counts, and a win stands.
  claim if @challenge() != :free_play and Layout(@waterfall) == Layout(old @waterfall) {
    has_bloomed = are_in_bloom(@challenge(), old @gardens) and are_in_bloom(@challenge(), @gardens)
    if has_bloomed or (old @countdown).is_won() {
      @countdown.ticks_held == min(old @countdown.ticks_held + 1, 1800)
    }
  }

  challenge = @challenge()
  was_met = is_goal_met(challenge, @gardens)
  @ticks += 1
  @hand.step(edit @waterfall)
  @waterfall.step(challenge.steady_wind() else wind_at(seconds_in(@ticks)))
  if @ticks % ticks_per_slow_step == 0 {
    @traces.follow(@waterfall, slow_step_seconds)
    @gardens.grow(@waterfall.deliveries, slow_step_seconds)
  }

  // The tick is counted first, so that it's lost if the hand chipped the lip in it.
  @countdown.tick(was_met and is_goal_met(challenge, @gardens))
  @countdown.watch(Layout(@waterfall))
}
