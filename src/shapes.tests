// Dosas that are drawn by a formula, for tests.
import ./batter { Cell }
import ./grid

// A cooked cell, 1 mm thick.
pub const golden = Cell { set: 10, browning: 45 * batter.shade }

// `cell_at` is given each spot's offset from the center.
pub fn drawn(cell_at: fn(Int, Int) -> Cell) -> List<Cell> {
  List.filled_by(grid.spot_count, spot => {
    (x, y) = grid.offset(spot)
    cell_at(x, y)
  })
}

pub fn golden_where(is_covered: fn(Int, Int) -> Bool) -> List<Cell> {
  drawn((x, y) => if is_covered(x, y) { golden } else { Cell {} })
}

pub fn is_within(radius: Int, x: Int, y: Int) -> Bool { x * x + y * y <= radius * radius }
