// The air in front of the cliff, as a grid of cells that hold vapor.
import ./drops { Coordinate, Percent, most_water }

pub const columns = 64
pub const rows = 48
pub const cell_count = columns * rows

// In millimeters. The grid's top edge is at 0.
pub const cell_size = 2000
pub const left_edge = -64_000

// A cell with this many microliters of vapor takes no more from a drop.
const saturation = 39_000

pub type Cell = Int where 0 <= it < cell_count

// In millimeters a second, toward the right.
pub type Wind = Int where -4000 <= it <= 4000

// `blown_away` is the vapor that has left the cliff for the open desert.
pub type Air { pub readonly cells: List<Size>, pub readonly blown_away: Size = 0 }
  where cells.size == cell_count

pub fn Air.new() -> Air { Air { cells: List.filled(cell_count, 0) } }

pub spec fn Air.total(self) -> Int { @cells.sum() + @blown_away }

// A place that's outside the grid belongs to the nearest cell.
pub fn cell_at(x: Coordinate, y: Coordinate) -> Cell {
  spec left = result % 64 * 2000 - 64_000
  spec top = result / 64 * 2000
  claim if -64_000 <= x < 64_000 and 0 <= y < 96_000 {
    left <= x < left + 2000 and top <= y < top + 2000
  }

  column = ((x - left_edge) / cell_size).clamp(0, columns - 1)
  row = (y / cell_size).clamp(0, rows - 1)
  row * columns + column
}

pub fn Air.humidity(self, cell: Cell) -> Percent {
  min(@cells[cell], saturation) * 100 / saturation
}

pub fn Air.dampen(edit self, cell: Cell, vapor: Size) {
  proved require @total() + vapor <= most_water
  claim @total() == old @total() + vapor and @cells[cell] == (old @cells)[cell] + vapor

  @cells[cell] += vapor
}

// Moves the vapor on by a fifteenth of a second. It spreads, leans with the wind and thins out. It
// also sinks, since evaporation has cooled it, and so a damp corridor reaches on below the drops
// that made it.
pub fn Air.drift(edit self, wind: Wind) {
  proved require @total() <= most_water
  claim @total() == old @total()

  var next = copy @cells
  for cell, vapor in @cells {
    invariant next.size == cell_count and next.sum() + @blown_away == old @total()

    if vapor == 0 { continue }
    column = cell % columns
    if column > 0 {
      carry(edit next, cell, cell - 1, vapor * (12 + max(-wind, 0) / 60) / 1000)
    }

    if column < columns - 1 {
      carry(edit next, cell, cell + 1, vapor * (12 + max(wind, 0) / 60) / 1000)
    }

    if cell + columns < cell_count { carry(edit next, cell, cell + columns, vapor * 50 / 1000) }

    lost = min(next[cell], 1 + vapor / 70)
    next[cell] -= lost
    @blown_away += lost
  }

  @cells = next
}

fn carry(edit cells: List<Size>, from: Cell, to: Cell, wanted: Size) {
  require cells.size == cell_count
  proved require cells.sum() <= most_water
  claim cells.sum() == (old cells).sum() and cells.size == cell_count

  moved = min(wanted, cells[from])
  cells[from] -= moved
  cells[to] += moved
}
