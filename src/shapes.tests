// Dosas that are drawn by a formula, for tests.
import random
import ./batter { Cell }
import ./grid

// A cooked cell, 1 mm thick.
pub const golden = Cell { set: 10, browning: 45 * batter.shade }

// `cell_at` is given each spot's offset from the center.
pub fn drawn(cell_at: fn(Int, Int) -> Cell) -> List<Cell> {
  List.filled_by(grid.spot_count, spot => {
    (x, y) = grid.offset(spot)
    cell_at(x, y)
  })
}

pub fn golden_where(is_covered: fn(Int, Int) -> Bool) -> List<Cell> {
  drawn((x, y) => if is_covered(x, y) { golden } else { Cell {} })
}

pub fn is_within(radius: Int, x: Int, y: Int) -> Bool { x * x + y * y <= radius * radius }

// Returns a dosa in tatters, out to the rim, with every kind of cell. Cells join up into one
// sprawling piece at a cover of about 60%.
pub fn tattered(seed: Int, cover_percent: Int) -> List<Cell> {
  var rng = random.new(seed), cells = List.filled(grid.spot_count, Cell {})
  for spot in grid.spots {
    edit cell = cells[spot]
    cell.was_torn = rng.below(5) == 0
    if rng.below(3) == 0 { cell.scraps = rng.between(1, 30) }
    if rng.below(100) >= cover_percent { continue }
    depth = rng.between(1, 30)
    cell.set = min(rng.below(40), depth)
    cell.wet = depth - cell.set
    if cell.set > 0 { cell.browning = rng.below(100 * batter.shade + 1) }
  }

  cells
}
