// The iron's heat. The burner warms it, batter cools it, and it remembers both for a while.
import ./batter { Cell }
import ./grid { Side, Spot }
import ./heat { Heat, boiling, degree, hottest, ticks_per_second }

// Each pull on a spot's heat closes one part in this many of its gap at every tick.
const burner_lag = 12 * ticks_per_second
const wet_batter_lag = 10 * ticks_per_second
const set_batter_lag = 20 * ticks_per_second
const neighbor_lag = 4 * ticks_per_second

pub type Griddle { pub readonly iron: List<Heat> } where iron.size == grid.spot_count

// Returns a griddle that has had all the time it needs to warm up.
pub fn Griddle.new() -> Griddle {
  Griddle { iron: List.filled_by(grid.spot_count, spot => burner_heat(spot)) }
}

// The flame is under the middle, so the rim runs cooler.
pub fn burner_heat(spot: Spot) -> Heat { hottest - grid.distance_squared(spot) * degree / 20 }

// Lets one tick pass with these cells on the iron.
pub fn Griddle.tick_under(edit self, cells: [Cell]) {
  require cells.size == grid.spot_count

  before = self
  for spot in grid.spots {
    @iron[spot] = next_heat(before.evened_out(spot), burner_heat(spot), cells[spot])
  }
}

pub fn Griddle.tick_bare(edit self) { @tick_under(List.filled(grid.spot_count, Cell {})) }

// Returns a spot's heat after it has traded a little with its neighbors.
fn Griddle.evened_out(self, spot: Spot) -> Heat {
  here = @iron[spot]
  gap = Side.all.sum(side => if grid.neighbor(spot, side) is some(next) {
    @iron[next] - here
  } else {
    0
  })

  here + gap / neighbor_lag
}

fn next_heat(now: Heat, burner: Heat, cell: Cell) -> Heat {
  now + (burner - now) / burner_lag - heat_drawn(now, cell)
}

fn heat_drawn(now: Heat, cell: Cell) -> Int {
  if cell.depth() == 0 { return 0 }
  (now - boiling) / if cell.wet > 0 { wet_batter_lag } else { set_batter_lag }
}

pub proof fn batter_cools_the_iron(now: Heat, burner: Heat, cell: Cell) {
  require cell.depth() > 0, now >= boiling + degree

  claim next_heat(now, burner, cell) < next_heat(now, burner, Cell {})
}
