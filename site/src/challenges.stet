// Free play and the six challenges: what each one asks for, and how its world differs.
import ./air { Wind }
import ./ground { Garden }
import ./layouts { Layout }
import ./lip { Flow, river_flow }
import ./waterfall { max_ledges }

pub type Allowance = Int where 0 <= it <= max_ledges

pub table Challenge | title: Str    | ledges: Allowance | twist: Str? {
  free_play         | "Free play"   | max_ledges        | none
  first_water       | "First Water" | 0                 | none
  far_corners       | "Far Corners" | 5                 | none
  gale              | "Gale"        | 4                 | "A steady wind blows to the right at 4 m/s."
  drought           | "Drought"     | 6                 | "The river brings only 0.6 L/s."
  hard_rock         | "Hard Rock"   | 7                 | "The lip can't be chipped."
  whole_oasis       | "Whole Oasis" | 8                 | none
}

pub fn Challenge.wants(self, garden: Garden) -> Bool {
  match self {
    :free_play | :whole_oasis => true
    :first_water => garden is :oranges | :dates | :sunflowers
    :far_corners => garden is :almonds | :jacarandas
    :gale => garden is :almonds | :lavender | :oranges
    :drought => garden is :lavender | :oranges | :sunflowers | :roses
    :hard_rock => garden is :lavender | :dates | :roses
  }
}

pub fn Challenge.wanted(self) -> List<Garden> { Garden.all.filter(garden => @wants(garden)) }

// As in "Almonds and Jacarandas, with up to 5 ledges."
pub fn Challenge.goal(self) -> Text {
  var names = @wanted().map(garden => garden.title)
  last = names.pop() else panic("every challenge wants a garden")
  gardens = if Garden.all.all(garden => @wants(garden)) {
    "All seven gardens"
  } else {
    "{names.join(", ")} and {last}"
  }

  if @ledges == 0 {
    "{gardens}, with no ledges."
  } else {
    "{gardens}, with up to {@ledges} ledges."
  }
}

pub fn Challenge.flow(self) -> Flow {
  // At 60 ticks a second, that's 0.6 liters a second or 1.2.
  claim result * 60 == if self == :drought { 600_000 } else { 1_200_000 }

  if self == :drought { river_flow / 2 } else { river_flow }
}

// The wind that replaces the breeze.
pub fn Challenge.steady_wind(self) -> Wind? {
  if self == :gale { 4000 } else { none }
}

pub fn Challenge.has_hard_lip(self) -> Bool { self == :hard_rock }

pub fn Challenge.allows(self, layout: Layout) -> Bool {
  spec most = match self {
    :free_play => 14
    :first_water => 0
    :far_corners => 5
    :gale => 4
    :drought => 6
    :hard_rock => 7
    :whole_oasis => 8
  }

  claim result
    == (layout.spans.size <= most
      and (self != :hard_rock or every depth in layout.depths { depth == 0 }))

  layout.spans.size <= @ledges and (not @has_hard_lip() or layout.depths.all(depth => depth == 0))
}
