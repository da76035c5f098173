// The iron's heat. The burner warms it, batter cools it, and it remembers both for a while.
import ./batter { Cell }
import ./grid { Side, Spot }
import ./heat { Heat, boiling, degree, ticks_per_second }

// Each pull on a spot's heat closes one part in this many of its gap at every tick.
const burner_lag = 12 * ticks_per_second
const wet_batter_lag = 10 * ticks_per_second
const set_batter_lag = 20 * ticks_per_second
const neighbor_lag = 4 * ticks_per_second

// `middle` is the heat near which the bare middle of the griddle settles.
pub table Flame | middle: Heat {
  low           | 180 * degree
  medium        | 230 * degree
  high          | 350 * degree
}

fn Flame.heat_at(self, spot: Spot) -> Heat { @middle - drop_from_middle(spot) }

// The flame is under the middle, so the rim runs cooler.
fn drop_from_middle(spot: Spot) -> Int { grid.distance_squared(spot) * degree / 20 }

pub type Griddle {
  pub readonly iron: List<Heat>,
  pub readonly flame: Flame = :medium,
  // About how hot the middle would be by now, if no dosa had ever been on it.
  unused_middle: Heat = Flame.medium.middle,
} where iron.size == grid.spot_count
  // However many dosas it has cooked, it has heat to give the next.
  claim every here in @iron { here >= boiling + degree }

// Returns a griddle that has had all the time it needs to warm up.
pub fn Griddle.new() -> Griddle {
  Griddle { iron: List.filled_by(grid.spot_count, spot => Flame.medium.heat_at(spot)) }
}

pub fn Griddle.set_flame(edit self, flame: Flame) { @flame = flame }

pub spec fn Griddle.with_flame(self, flame: Flame) -> Griddle { Griddle { ..self, flame } }

// Returns how hot a spot would be if the flame had stayed on medium. This tells a cool patch from a
// low flame. Batter draws a share of the heat above boiling, so that's what is scaled.
pub fn Griddle.heat_on_medium(self, spot: Spot) -> Int {
  unused = @unused_middle - drop_from_middle(spot)
  boiling + (@iron[spot] - boiling) * (Flame.medium.heat_at(spot) - boiling) / (unused - boiling)
}

// The most that any flame can add to a spot's heat in one tick.
const fastest_rise = (heat.hottest - boiling) / burner_lag

// Returns a heat that no spot can pass within so many ticks, whatever is done with the flame.
pub fn Griddle.hottest_within(self, ticks: Size) -> Heat {
  now = @iron.max() else panic("there's no iron")
  min(now + ticks * fastest_rise, heat.hottest)
}

// No spot has passed the hottest of `before` by more than any flame can add in so many ticks.
pub spec fn Griddle.has_heated_at_most(self, before: Griddle, ticks: Size) -> Bool {
  every spot: Spot { @iron[spot] <= before.hottest_within(ticks) }
}

// This is step 3 of the proof in warning.stet.
pub proof fn heating_stays_bounded(
  now: Griddle,
  spot: Spot,
  cell: Cell,
  start: Griddle,
  ticks: Size,
) {
  require now.has_heated_at_most(start, ticks), ticks < ticks_per_second

  claim now.heat_after(spot, cell) <= start.hottest_within(ticks + 1)
}

// Lets one tick pass with these cells on the iron.
pub fn Griddle.tick_under(edit self, cells: [Cell]) {
  require cells.size == grid.spot_count

  claim @follows(old self, cells) and @flame == old @flame

  before = self
  proof grid.spots_are_the_griddle()
  for done, spot in grid.spots {
    invariant every other: Spot {
      @iron[other]
        == if grid.spots[..done].has(other) {
          before.heat_after(other, cells[other])
        } else {
          before.iron[other]
        }
    }

    @iron[spot] = next_heat(before.evened_out(spot), @flame.heat_at(spot), cells[spot])
  }

  @unused_middle = next_heat(@unused_middle, @flame.middle, Cell {})
}

pub fn Griddle.tick_bare(edit self) {
  claim @follows_bare(old self) and @flame == old @flame

  @tick_under(List.filled(grid.spot_count, Cell {}))
}

// This is what `before` becomes after one tick under these cells.
pub spec fn Griddle.follows(self, before: Griddle, cells: [Cell]) -> Bool {
  cells.size == grid.spot_count
    and every spot: Spot { @iron[spot] == before.heat_after(spot, cells[spot]) }
}

pub spec fn Griddle.follows_bare(self, before: Griddle) -> Bool {
  every spot: Spot { @iron[spot] == before.heat_after(spot, Cell {}) }
}

// Returns a spot's heat after one tick with this cell on it.
pub spec fn Griddle.heat_after(self, spot: Spot, cell: Cell) -> Int {
  claim result >= boiling + degree

  if not grid.is_on_griddle(spot) { return @iron[spot] }
  next_heat(@evened_out(spot), @flame.heat_at(spot), cell)
}

// Returns a spot's heat after it has traded a little with its neighbors.
fn Griddle.evened_out(self, spot: Spot) -> Heat {
  claim never panics
  claim result >= boiling + degree

  here = @iron[spot]
  gap = Side.all.sum(side => if grid.neighbor(spot, side) is some(next) {
    @iron[next] - here
  } else {
    0
  })

  here + gap / neighbor_lag
}

fn next_heat(now: Heat, burner: Heat, cell: Cell) -> Heat {
  now + (burner - now) / burner_lag - heat_drawn(now, cell)
}

fn heat_drawn(now: Heat, cell: Cell) -> Int {
  if cell.depth() == 0 { return 0 }
  (now - boiling) / if cell.wet > 0 { wet_batter_lag } else { set_batter_lag }
}

pub proof fn batter_cools_the_iron(now: Heat, burner: Heat, cell: Cell) {
  require cell.depth() > 0, now >= boiling + degree

  claim next_heat(now, burner, cell) < next_heat(now, burner, Cell {})
}

// `used` and `bare` are two griddles tick by tick, and `loads` is what lay on the first at each.
// The flame may go up and down in any way, as long as it's the same under both.
pub proof fn a_dosa_leaves_a_cool_patch(used: [Griddle], bare: [Griddle], loads: [List<Cell>]) {
  require used.size == loads.size + 1, bare.size == used.size, used[0] == bare[0]
  require every tick, cells in loads {
    used[tick].flame == bare[tick].flame
      and used[tick + 1].follows(used[tick], cells)
      and bare[tick + 1].follows_bare(bare[tick])
  }

  end = loads.size
  claim every spot: Spot { used[end].iron[spot] <= bare[end].iron[spot] }
  claim every spot: Spot {
    if end > 0 and grid.is_on_griddle(spot) and loads[end - 1][spot].depth() > 0 {
      used[end].iron[spot] < bare[end].iron[spot]
    }
  }

  if end > 0 {
    a_dosa_leaves_a_cool_patch(used[..end], bare[..end], loads[..end - 1])
    prove every spot: Spot {
      used[end - 1].heat_after(spot, Cell {}) <= bare[end - 1].heat_after(spot, Cell {})
    } by {
      cooler_iron_stays_cooler(used[end - 1], bare[end - 1], spot)
    }
  }
}

// `lower` and `higher` are two bare griddles tick by tick, and the second starts no cooler.
pub proof fn a_higher_flame_never_leaves_bare_iron_cooler(lower: [Griddle], higher: [Griddle]) {
  require lower.size > 0, higher.size == lower.size
  require every spot: Spot { lower[0].iron[spot] <= higher[0].iron[spot] }
  require every tick in 0..lower.size - 1 {
    Int(lower[tick].flame) <= Int(higher[tick].flame)
      and lower[tick + 1].follows_bare(lower[tick])
      and higher[tick + 1].follows_bare(higher[tick])
  }

  end = lower.size - 1
  claim every spot: Spot { lower[end].iron[spot] <= higher[end].iron[spot] }

  if end > 0 {
    a_higher_flame_never_leaves_bare_iron_cooler(lower[..end], higher[..end])
    prove every spot: Spot {
      lower[end - 1].heat_after(spot, Cell {}) <= higher[end - 1].heat_after(spot, Cell {})
    } by {
      cooler_iron_stays_cooler(lower[end - 1], higher[end - 1], spot)
    }
  }
}

proof fn cooler_iron_stays_cooler(cool: Griddle, hot: Griddle, spot: Spot) {
  require Int(cool.flame) <= Int(hot.flame)
  require every other: Spot { cool.iron[other] <= hot.iron[other] }

  claim cool.heat_after(spot, Cell {}) <= hot.heat_after(spot, Cell {})

  prove cool.evened_out(spot) <= hot.evened_out(spot)
}
