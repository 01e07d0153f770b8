// The figures and the advice that the page shows.
import ./challenges { Challenge }
import ./countdown { Countdown }
import ./drops
import ./ground { Garden }
import ./waterfall { Waterfall, max_ledges }
import ./world { World }

const microliters_per_deciliter = 100_000

// In deciliters. The parts are rounded so that the figures on the page add up too.
pub data Balance { falling: Int, vapor: Int, delivered: Int, supplied: Int }

pub fn Balance.new(water: Waterfall) -> Balance {
  claim result.falling + result.vapor + result.delivered == result.supplied
  claim result.supplied == water.supplied / 100_000
  claim result.delivered == water.deliveries.total() / 100_000
  claim 0 <= result.vapor - water.air.total() / 100_000 <= 1

  prove water.lip.total() >= 0 and drops.total(water.drops) >= 0 and water.deliveries.total() >= 0
  prove water.air.cells.sum() >= 0 and water.ledges.sum(ledge => ledge.total()) >= 0
  prove water.air.total() + water.ledges.sum(ledge => ledge.total()) <= drops.most_water
  delivered = water.deliveries.to_gardens.sum() + water.deliveries.to_sand
  vapor = water.air.cells.sum() + water.air.blown_away
  var held = 0
  for index, ledge in water.ledges {
    invariant held == water.ledges[..index].sum(other => other.total())

    prove water.ledges[index + 1..].sum(other => other.total()) >= 0
    prove held + ledge.total() + water.ledges[index + 1..].sum(other => other.total())
      == water.ledges.sum(other => other.total())
    held += ledge.leftward.sum() + ledge.rightward.sum()
  }

  falling =
    water.lip.hanging.sum() + water.lip.brimming + held + water.drops.sum(drop => drop.volume)

  Balance {
    falling: deciliters(delivered + vapor + falling) - deciliters(delivered + vapor),
    vapor: deciliters(delivered + vapor) - deciliters(delivered),
    delivered: deciliters(delivered),
    supplied: deciliters(water.supplied),
  }
}

fn deciliters(microliters: Int) -> Int { microliters / microliters_per_deciliter }

// `watered` is the percentage of its thirst that the garden is getting, up to 100.
pub data Plot { key garden: Garden, watered: Int, is_in_bloom: Bool }

pub data Report {
  challenge: Challenge,
  balance: Balance,
  plots: List<Plot>,
  ledges_left: Size,
  has_notch: Bool,
  countdown: Countdown,
  can_undo: Bool,
}

pub fn Report.new(world: World) -> Report {
  plots = Garden.all.map(garden => {
    bed = world.gardens.bed(garden)
    Plot {
      garden,
      watered: (bed.inflow * 100).to_int_clamped(0, 100),
      is_in_bloom: bed.is_in_bloom(),
    }
  })

  Report {
    challenge: world.challenge(),
    balance: Balance(world.waterfall),
    plots,
    ledges_left: world.challenge().ledges - world.waterfall.ledges.size,
    has_notch: world.waterfall.lip.depths.any(depth => depth > 0),
    countdown: world.countdown,
    can_undo: world.can_undo(),
  }
}

// Only the wanted gardens count.
pub fn Report.blooming(self) -> Int {
  @plots.count(plot => plot.is_in_bloom and @challenge.wants(plot.garden))
}

pub fn Report.is_untouched(self) -> Bool { not @has_notch and @ledges_left == @challenge.ledges }

pub fn Report.advice(self) -> Str {
  ledges = @challenge.ledges - @ledges_left
  if @countdown.is_won() { return advice_once_won(ledges) }
  if @countdown.seconds_left() is not none {
    return "Every wanted garden is in bloom. Leave the cliff as it is until the countdown ends."
  }

  match @challenge {
    :free_play => free_play_advice(@has_notch, ledges, @blooming())
    :first_water if @is_untouched() => "There are no ledges here. Press and hold on the lip to chip a notch over each starred garden."
    :first_water =>
      "Each notch takes its share of the river. If one is in the wrong place, fill it with Mend."
    _ if @ledges_left == 0 => last_ledge_advice
    :far_corners =>
      "Chip a notch near each end of the lip, and pass its stream outward from ledge to ledge."
    :gale =>
      "The gale carries every drop to the right. Start far to the left, and keep each fall short."
    :drought => "There's only half a river. Pour it from few notches, and split each stream low, on a level ledge."
    :hard_rock =>
      "This lip takes no notch. Lay ledges close under it, to gather the veil before it dries."
    :whole_oasis => "Seven gardens, and only eight ledges. A level ledge pours from both ends, so it can feed two."
  }
}

const last_ledge_advice =
  "That's the last ledge. Move one by its middle, or take it back with Mend."

table advice_once_won(ledges: Int) -> Str {
  0 => "Won with no ledges, which can't be beaten. Play on, or choose another challenge."
  _ => "The challenge is won. Take back a ledge with Mend, and see if you can win with fewer."
}

table free_play_advice(has_notch: Bool, ledges: Int, blooming: Int) -> Str {
  false | 0                    | _ => "The river turns to vapor before it lands. Press and hold on the lip to chip a notch."
  _     | _                    | 7 => "The whole oasis is in bloom. Stay for the fireflies, or try it with fewer ledges in Challenges."
  _     | 0                    | _ => "Large drops fall fast, and shatter. Drag across the cliff to lay a ledge that gathers the spray."
  _     | waterfall.max_ledges | _ => last_ledge_advice
  _     | 1..=2                | _ => "A ledge pours from its low end. Drag its ends to aim it, and catch the stream again before it breaks."
  _     | 3..=5                | _ => "A level ledge pours from both ends, and a slight tilt shares the water unevenly."
  _     | _                    | _ => "Thin streams dry fastest. Keep the water together in its own damp air, and split it low."
}
