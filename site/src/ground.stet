// The foot of the cliff: seven terraced gardens, with sand between them. Sizes are in millimeters.
import ./drops { Coordinate, most_water }

pub const garden_count = 7
pub const garden_spacing = 15_000
pub const garden_half_width = 6500
pub const sand_level = 86_000

pub table Garden | title: Str   | x: Int  | soil_level: Int {
  almonds        | "Almonds"    | -45_000 | 80_000
  lavender       | "Lavender"   | -30_000 | 82_000
  oranges        | "Oranges"    | -15_000 | 83_000
  dates          | "Dates"      | 0       | 84_000
  sunflowers     | "Sunflowers" | 15_000  | 83_000
  roses          | "Roses"      | 30_000  | 81_500
  jacarandas     | "Jacarandas" | 45_000  | 79_500
}

pub fn garden_at(x: Coordinate) -> Garden? {
  claim every garden: Garden {
    (result == garden) == ((x - garden.x).abs() <= garden_half_width)
  }

  Garden.all.first_where(garden => (x - garden.x).abs() <= garden_half_width)
}

pub fn level_at(x: Coordinate) -> Int {
  claim every garden: Garden {
    if (x - garden.x).abs() <= garden_half_width { result == garden.soil_level }
  }

  claim if garden_at(x) is none { result == sand_level }

  garden_at(x)?.soil_level else sand_level
}

// All the water that has reached the ground, in microliters.
pub type Deliveries { pub readonly to_gardens: List<Size>, pub readonly to_sand: Size = 0 }
  where to_gardens.size == garden_count

pub fn Deliveries.new() -> Deliveries { Deliveries { to_gardens: List.filled(garden_count, 0) } }

pub spec fn Deliveries.total(self) -> Int { @to_gardens.sum() + @to_sand }

pub fn Deliveries.receive(edit self, x: Coordinate, volume: Size) {
  proved require @total() + volume <= most_water
  claim @total() == old @total() + volume

  // A garden gets the water that lands on it, and no other.
  claim every garden: Garden {
    gain = if garden_at(x) == garden { volume } else { 0 }
    @to_gardens[Int(garden)] == (old @to_gardens)[Int(garden)] + gain
  }

  if garden_at(x) is some(garden) { @to_gardens[Int(garden)] += volume } else { @to_sand += volume }
}

pub fn Deliveries.lose_to_sand(edit self, volume: Size) {
  proved require @total() + volume <= most_water
  claim @total() == old @total() + volume and @to_gardens == old @to_gardens

  @to_sand += volume
}
