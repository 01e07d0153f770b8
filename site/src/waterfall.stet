// All of the water, from the lip to the ground. Other modules can change a Waterfall only through
// these methods, so its balance holds whatever they do.
import ./air { Air, Wind, cell_at }
import ./breakup
import ./challenges { Challenge }
import ./dice { Dice }
import ./drainage
import ./drops { Drop, are_kept, most_water, total }
import ./ground { Deliveries, Garden }
import ./joints { End, Routes }
import ./layouts { Layout }
import ./ledge { Heading, Ledge, is_resting_on }
import ./lip { Depths, Lip, SlotIndex }
import ./relaying
import ./span { Point, Side, Span }
import ./tick { Flight, are_flown, are_poured }
import ./traps

pub const max_ledges = 14

// The air moves slowly, so it's only moved at every fourth tick.
const ticks_per_drift = 4

// A drop with fewer microliters than this lands without a splash.
const least_to_splash = 1500

pub type Waterfall {
  pub readonly challenge: Challenge,
  pub readonly lip: Lip = Lip(),
  pub readonly ledges: List<Ledge> = [],
  pub readonly drops: List<Drop> = [],
  pub readonly air: Air = Air(),
  pub readonly deliveries: Deliveries = Deliveries(),
  pub readonly supplied: Size = 0,
  joints: Routes = Routes(),
  dice: Dice,
}
  // Falling water, vapor and delivered water always add up to what the river supplied.
  claim falling_water(@lip, @ledges, @drops) + @air.total() + @deliveries.total() == @supplied
  claim @supplied <= most_water
  // The cliff is always within its challenge's limits, and never passes to another challenge.
  claim @ledges.size <= @challenge.ledges
  claim if @challenge.has_hard_lip() {
    every depth in @lip.depths { depth == 0 }
  }
  claim every method { @challenge == old @challenge }
  // The joints always fit the ledges as they lie now.
  claim joints.fit(spans_of(@ledges), @joints)
  // No group of ledges keeps its water in by its joints, and no heading sends water uphill.
  claim traps.are_absent(spans_of(@ledges), headings_of(@ledges), @joints)
  claim traps.run_downhill(headings_of(@ledges), spans_of(@ledges))
  // Between ticks, no drop is divided or moved, and no water arrives, dries or is delivered.
  claim every pub method except [step] {
    are_kept(old @drops, @drops)
      and @supplied == old @supplied
      and identical(@air, old @air)
      and identical(@deliveries, old @deliveries)
  }
  // Any drop that's made between ticks starts on a ledge's top, and so over whatever lay beneath.
  claim every pub method except [step] {
    every i in (old @drops).size..@drops.size {
      any ledge in old @ledges { is_resting_on(@drops[i], ledge.span) }
    }
  }

// Water counts as falling all the way down, even while it clings to the lip or runs along a ledge.
pub spec fn falling_water(lip: Lip, ledges: [Ledge], drops: [Drop]) -> Int {
  lip.total() + on_ledges(ledges) + total(drops)
}

pub spec fn on_ledges(ledges: [Ledge]) -> Int { ledges.sum(ledge => ledge.total()) }

pub fn Waterfall.new(
  seed: u32,
  challenge: Challenge = :free_play,
  layout: Layout = Layout.bare(),
) -> Waterfall {
  proved require challenge.allows(layout)
  claim result.challenge == challenge and result.supplied == 0
  claim result.lip.depths == layout.depths and spans_of(result.ledges) == layout.spans

  var ledges = layout.spans.map(span => Ledge { span })
  joints = join(edit ledges)
  Waterfall { challenge, lip: Lip(layout.depths), ledges, joints, dice: Dice(seed) }
}

// ## One tick

pub fn Waterfall.step(edit self, wind: Wind) {
  claim @supplied == old @supplied + @challenge.flow()
  claim spans_of(@ledges) == spans_of(old @ledges)
  claim @is_tick_after(old self)

  // Water that has been delivered is never taken back.
  claim @deliveries.total() >= (old @deliveries).total()

  if @supplied > most_water - @challenge.flow() { run_dry() }
  @pour()
  spec poured = @drops
  @fly(wind)
  spec flown = @drops
  breakup.shatter_strained(edit @drops, edit @dice)
  if @supplied % (ticks_per_drift * @challenge.flow()) == 0 { @air.drift(wind) }

  // These are the three stages of a lawful tick.
  prove are_poured(old @drops, poured, spans_of(@ledges), @joints)
  prove are_flown(poured, flown, spans_of(@ledges)) and breakup.are_shattered(flown, @drops)
}

pub fn run_dry() -> never { panic("the river has run for over a century") }

pub spec fn Waterfall.is_tick_after(self, before: Waterfall) -> Bool {
  tick.is_lawful(before.drops, @drops, spans_of(@ledges), @joints)
}

fn Waterfall.pour(edit self) {
  proved require @supplied + @challenge.flow() <= most_water
  claim @supplied == old @supplied + @challenge.flow()
  claim are_poured(old @drops, @drops, spans_of(@ledges), @joints)

  // Nothing reaches the ground without falling.
  claim identical(@deliveries, old @deliveries)

  // No end is passed over.
  claim every end: End {
    if end.ledge < @ledges.size { Waterfall.pour_from(end: end) called }
  }

  flow = @challenge.flow()
  @lip.pour(flow, edit @drops, edit @dice)
  @supplied += flow
  for index in 0..@ledges.size {
    // No one ledge holds more than the river has brought.
    prove @ledges[index].total() <= on_ledges(@ledges)
    prove @lip.total() >= 0 and total(@drops) >= 0 and @deliveries.total() >= 0
    @ledges[index].dry(edit @air)
    @ledges[index].run()
  }

  for ledge in 0..@ledges.size {
    for side in Side.all { @pour_from(End { ledge, side }) }
  }
}

fn Waterfall.pour_from(edit self, end: End) {
  proved require end.ledge < @ledges.size
  claim spans_of(@ledges) == spans_of(old @ledges) and identical(@joints, old @joints)

  // A joined end makes no drops. All that has reached it arrives on that ledge, and on no other.
  claim if (old @joints).has(end) { @drops == old @drops }
  claim if (old @joints).get(end) is some(onto) {
    passed = (old @ledges)[end.ledge].waiting_at(end.side)
    @ledges[end.ledge].waiting_at(end.side) == 0
      and @ledges[end.ledge].total() == (old @ledges)[end.ledge].total() - passed
      and @ledges[onto].total() == (old @ledges)[onto].total() + passed
  }

  // A free end lets go of all but a drop's worth, and only as drops.
  claim @ledges[end.ledge].waiting_at(end.side) < 21_000
  claim identical(@air, old @air) and identical(@deliveries, old @deliveries)
  claim every other in 0..@ledges.size {
    if other != end.ledge and (old @joints).get(end) != other {
      @ledges[other] == (old @ledges)[other]
    }
  }

  claim are_poured(old @drops, @drops, spans_of(@ledges), @joints)

  if @joints.get(end) is some(other) {
    prove other < @ledges.size and on_ledges(@ledges) <= most_water
    x = @ledges[end.ledge].span.end(end.side).x
    volume = @ledges[end.ledge].drain(end.side)
    prove @ledges[other].total() <= on_ledges(@ledges) and on_ledges(@ledges) + volume <= most_water
    @ledges[other].gather(x, volume)
  } else {
    @ledges[end.ledge].drip(end.side, edit @drops, edit @dice)
  }
}

// Each drop moves, and whatever doesn't land loses some of itself to the air.
fn Waterfall.fly(edit self, wind: Wind) {
  // The drops get no more numerous here, and none is left under the ground.
  claim @drops.size <= (old @drops).size
  claim are_flown(old @drops, @drops, spans_of(@ledges))
  claim every drop in @drops { drop.y < ground.level_at(drop.x) }
  claim @supplied == old @supplied
  claim @deliveries.total() >= (old @deliveries).total()

  spans = spans_of(@ledges)
  var aloft = List<Drop>()
  spec var flights: [Flight] = []
  for i, before in @drops {
    invariant @drops[..i] == flights.map(flight => flight.start)
    invariant aloft == flights.filter_map(flight => flight.rest)
    invariant every flight in flights { flight.is_lawful(spans) }
    invariant spans == spans_of(@ledges)
    invariant falling_water(@lip, @ledges, aloft)
        + total(@drops[i..])
        + @air.total()
        + @deliveries.total()
      == @supplied

    prove total(@drops[i..]) == before.volume + total(@drops[i + 1..])
    prove total(@drops[i + 1..]) >= 0 and total(aloft) >= 0 and @lip.total() >= 0
    prove on_ledges(@ledges) + @deliveries.total() + @air.total() + before.volume <= most_water
    var drop = copy before
    drop.fall(wind, edit @dice)
    airborne = landed(before, drop, spans, edit @ledges, edit @deliveries, edit @dice)
    prove on_ledges(@ledges) >= 0 and @deliveries.total() >= 0
    rest = if airborne is some(part) { dried(part, edit @air, edit @dice) } else { none }
    if rest is some(kept) { aloft.push(kept) }
    spec flight = Flight { start: before, moved: drop, rest }
    prove flight.is_lawful(spans)
    spec flights += [flight]
  }

  @drops = aloft
}

// Gives a drop that has just moved to any ledge or ground that it has reached, and returns the part
// that's still in the air.
fn landed(
  before: Drop,
  drop: Drop,
  spans: [Span],
  edit ledges: List<Ledge>,
  edit deliveries: Deliveries,
  edit dice: Dice,
) -> Drop? {
  proved require spans == spans_of(ledges) and (drop.x - before.x).abs() <= 1000
  proved require on_ledges(ledges) + deliveries.total() + drop.volume <= most_water
  claim on_ledges(ledges) + deliveries.total() + (result?.volume else 0)
    == on_ledges(old ledges) + (old deliveries).total() + drop.volume
  claim spans_of(ledges) == spans
  claim if result is some(rest) { rest.y < ground.level_at(rest.x) }
  claim deliveries.total() >= (old deliveries).total()

  // A drop that has touched nothing stays whole, and waters no garden.
  spec is_above_ground = drop.y < ground.level_at(drop.x)
  spec is_clear = every span in spans { not span.is_crossed(place(before), place(drop)) }
  claim if is_above_ground and is_clear { result == drop }
  claim if is_above_ground { identical(deliveries, old deliveries) }

  claim if result is some(rest) and not (is_above_ground and is_clear) {
    rest.x == drop.x and rest.volume * 50 <= drop.volume
  }

  // One that comes down on a garden's soil waters it with all but its splash.
  claim every garden: Garden {
    is_hit =
      is_clear and ground.garden_at(drop.x) == garden and before.y < garden.soil_level <= drop.y
    gain = if is_hit { drop.volume - (result?.volume else 0) } else { 0 }
    deliveries.to_gardens[Int(garden)] == (old deliveries).to_gardens[Int(garden)] + gain
  }

  // Water never climbs to a garden, and no splash comes up through the ground.
  claim every garden: Garden {
    if before.y >= garden.soil_level {
      deliveries.to_gardens[Int(garden)] == (old deliveries).to_gardens[Int(garden)]
    }
  }

  claim if result is some(rest) and is_clear { rest.y >= min(before.y, drop.y) }

  // Nothing that stays in the air has gone through a ledge, not even a splash.
  claim if result is some(rest) {
    every span in spans { not span.is_crossed(place(before), place(rest)) }
  }

  // Only the uppermost ledge that it crossed gets any of it, and that gets all but the splash.
  spec hit = span.struck(spans, place(before), place(drop))
  claim every index in 0..ledges.size {
    gain = if hit == index { drop.volume - (result?.volume else 0) } else { 0 }
    ledges[index].total() == (old ledges)[index].total() + gain
  }

  splashed = if drop.volume < least_to_splash { 0 } else { drop.volume / 50 }
  if span.struck(spans, place(before), place(drop)) is some(index) {
    ledges[index].gather(drop.x, drop.volume - splashed)
    return splash(drop, splashed, spans[index].y_at(drop.x), edit dice)
  }

  ground_level = ground.level_at(drop.x)
  if drop.y < ground_level { return drop }

  // One that was already lower than the soil has struck the terrace's wall, and runs down it.
  if before.y >= ground_level {
    deliveries.lose_to_sand(drop.volume)
    return none
  }

  deliveries.receive(drop.x, drop.volume - splashed)
  splash(drop, splashed, ground_level, edit dice)
}

fn place(drop: Drop) -> Point { Point { x: drop.x, y: drop.y } }

// The droplet that leaps up from where a drop struck a surface.
fn splash(drop: Drop, volume: Int, surface_y: Int, edit dice: Dice) -> Drop? {
  proved require 0 <= volume <= drop.volume and 0 < surface_y <= ground.sand_level

  if volume == 0 { return none }
  Drop {
    ..drop,
    y: surface_y - 1,
    speed_x: dice.within(7000),
    speed_y: -2000 - dice.below(6000),
    volume,
  }
}

// What's left of the drop after the air has taken its share.
fn dried(drop: Drop, edit air: Air, edit dice: Dice) -> Drop? {
  proved require air.total() + drop.volume <= most_water
  claim air.total() + (result?.volume else 0) == (old air).total() + drop.volume
  claim 0 <= drop.volume - (result?.volume else 0) <= 19
  claim if result is some(rest) { rest == Drop { ..drop, volume: rest.volume } }

  // It dries by the damp where it is, and that's where its vapor goes.
  spec here = cell_at(drop.x, drop.y)
  spec lost = drop.volume - (result?.volume else 0)
  claim any luck: u8 { lost == drop.evaporation((old air).humidity(here), luck) }
  claim air.cells[here] == (old air).cells[here] + lost

  cell = cell_at(drop.x, drop.y)
  vapor = drop.evaporation(air.humidity(cell), u8(dice.below(256)))
  air.dampen(cell, vapor)
  if vapor == drop.volume { return none }
  Drop { ..drop, volume: drop.volume - vapor }
}

// ## Shaping the cliff

pub fn Waterfall.chip_lip(edit self, slot: SlotIndex) {
  if not @challenge.has_hard_lip() { @lip.chip(slot) }
}

pub fn Waterfall.mend_lip(edit self, slot: SlotIndex) { @lip.mend(slot) }

pub fn Waterfall.carve_lip(edit self, depths: Depths) {
  if not @challenge.has_hard_lip() { @lip.carve(depths) }
}

// Returns the new ledge's place in the list, or none if they've all been used.
pub fn Waterfall.add_ledge(edit self, span: Span) -> Size? {
  claim (result is none) == ((old @ledges).size == @challenge.ledges)
  claim if result is some(index) {
    index == (old @ledges).size and spans_of(@ledges) == spans_of(old @ledges) + [span]
  } else {
    @ledges == old @ledges
  }

  if @ledges.size == @challenge.ledges { return none }
  @ledges.push(Ledge { span })
  @joints = join(edit @ledges)
  @ledges.size - 1
}

pub fn Waterfall.move_ledge(edit self, index: Size, span: Span) {
  proved require index < @ledges.size
  claim @ledges.size == (old @ledges).size
  claim every k in 0..@ledges.size {
    @ledges[k].span == if k == index { span } else { (old @ledges)[k].span }
  }

  @ledges[index].span = span
  @joints = join(edit @ledges)
}

// The water that was on the ledge falls from where it was.
pub fn Waterfall.remove_ledge(edit self, index: Size) {
  proved require index < @ledges.size
  spec before = spans_of(old @ledges)
  claim spans_of(@ledges) == before[..index] + before[index + 1..]

  @ledges.remove(index).spill(edit @drops, edit @dice)
  @joints = join(edit @ledges)
}

// Leaves just these ledges, in this order. Those that are already in place keep their water, and
// the water on the others falls from where it was.
pub fn Waterfall.relay_ledges(edit self, spans: [Span]) {
  proved require spans.size <= @challenge.ledges
  claim spans_of(@ledges) == spans
  claim relaying.keep_their_water(old @ledges, @ledges)
  claim relaying.are_undisturbed(old @ledges, @ledges)

  (laid, spare) = relaying.relaid(@ledges, spans)
  @ledges = laid
  for ledge in spare { ledge.spill(edit @drops, edit @dice) }
  @joints = join(edit @ledges)
}

// Returns the joints, and gives each ledge its heading.
fn join(edit ledges: List<Ledge>) -> Routes {
  claim spans_of(ledges) == spans_of(old ledges) and on_ledges(ledges) == on_ledges(old ledges)
  claim joints.fit(spans_of(ledges), result)
  claim traps.are_absent(spans_of(ledges), headings_of(ledges), result)
  claim traps.run_downhill(headings_of(ledges), spans_of(ledges))

  spans = spans_of(ledges)
  network = joints.find(spans)
  headings = drainage.headings(spans, network)
  for index, edit ledge in ledges { ledge.heading = headings[index] }
  prove headings_of(ledges) == headings
  network.joints
}

pub fn spans_of(ledges: [Ledge]) -> List<Span> {
  claim result.size == ledges.size and every k in 0..ledges.size { result[k] == ledges[k].span }

  ledges.map(ledge => ledge.span)
}

spec fn headings_of(ledges: [Ledge]) -> [Heading] { ledges.map(ledge => ledge.heading) }
