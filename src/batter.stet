// The batter on one spot of the griddle, and how it cooks.
import ./heat { Heat, boiling, degree }

// Every dosa is made from this many units, which is 90 ml.
pub const ladleful = 9000

// One unit covers a spot to a depth of 0.1 mm.
pub type Units = Int where 0 <= it <= ladleful

// Wet batter holds its shape up to this depth, and runs when it's any deeper.
const standing_depth = 60

// Wet batter takes in the iron's heat above boiling at each tick. This much of it sets one unit.
const heat_to_set = 800 * degree
pub type Warmth = Int where 0 <= it < heat_to_set

// Nothing browns on iron that's cooler than this.
const browning_heat = 120 * degree

// Batter browns as if it were this much deeper, so that a film doesn't burn in an instant.
const crust = 8

// Browning runs from white at 0 to black at 100 shades, and is kept in finer steps than that.
pub const shade = 18_000
pub const brittle = 32 * shade
const burnt = 88 * shade
const black = 100 * shade
pub type Browning = Int where 0 <= it <= black

pub data Cell {
  wet: Units = 0,
  // The layer that has cooked firm, under the wet batter.
  set: Units = 0,
  // The heat that has gone toward setting the next unit.
  warmth: Warmth = 0,
  browning: Browning = 0,
  // Crumpled batter from a tear nearby. It lies loose, and isn't part of the sheet.
  scraps: Units = 0,
  // This stays true if wet batter fills the hole, which leaves a scar.
  was_torn: Bool = false,
}

pub fn Cell.depth(self) -> Int { @wet + @set }

pub fn Cell.is_burnt(self) -> Bool { @browning >= burnt }

// Returns how much wet batter stands higher than this above the iron.
pub fn Cell.wet_above(self, height: Size) -> Units { min(@wet, max(@depth() - height, 0)) }

pub fn Cell.overflow(self) -> Units { @wet_above(standing_depth) }

// Returns this cell after one tick on iron that's this hot.
pub fn Cell.cooked(self, iron: Heat) -> Cell {
  claim result.wet + result.set == @wet + @set and result.was_torn == @was_torn

  // Nothing ever uncooks.
  claim result.set >= @set and result.browning >= @browning

  var cell = self
  if @set > 0 {
    cell.browning = min(@browning + browning_rate(@depth(), iron), black)
  }

  if @wet > 0 {
    warmth = @warmth + iron - boiling
    cell.warmth = warmth % heat_to_set
    if warmth >= heat_to_set {
      cell.wet -= 1
      cell.set += 1
    }
  }

  cell
}

// Returns a cell that's as far set and browned as this one could be after so many ticks on iron no
// hotter than this, whatever wet batter comes or goes.
pub fn Cell.most_cooked(self, ticks: Size, iron: Heat) -> Cell {
  Cell {
    set: min(@set + (@warmth + ticks * (iron - boiling)) / heat_to_set, ladleful),
    browning: min(@browning + ticks * browning_rate(@set, iron), black),
  }
}

fn browning_rate(depth: Size, iron: Heat) -> Size { searing_heat(iron) / (depth + crust) }

fn searing_heat(iron: Heat) -> Size { max(iron - browning_heat, 0) }

pub proof fn thinner_or_hotter_is_never_slower(a: Cell, a_iron: Heat, b: Cell, b_iron: Heat) {
  require a.set > 0, a.depth() <= b.depth() <= ladleful, a_iron >= b_iron, a.browning >= b.browning

  claim a.cooked(a_iron).browning >= b.cooked(b_iron).browning

  quotient_bound(searing_heat(a_iron), a.depth() + crust, browning_rate(b.depth(), b_iron))
}

// Returns wet batter of this depth after it has lain still for a tick at each of these heats.
spec fn cooked_from_wet(depth: Units, heats: [Heat]) -> Cell {
  claim result.depth() == depth

  last = heats.last() else return Cell { wet: depth }
  cooked_from_wet(depth, heats[..heats.size - 1]).cooked(last)
}

pub proof fn batter_sets_by_the_heat_that_it_has_taken_in(depth: Units, heats: [Heat]) {
  cell = cooked_from_wet(depth, heats)
  taken_in = heats.sum(iron => iron - boiling)
  claim cell.set == min(taken_in / heat_to_set, depth)
  claim if cell.wet > 0 { cell.warmth == taken_in % heat_to_set }

  if heats.size > 0 {
    batter_sets_by_the_heat_that_it_has_taken_in(depth, heats[..heats.size - 1])
  }
}

// The heat may rise and fall in any way, as long as the thinner batter is never on cooler iron.
pub proof fn thinner_or_hotter_stays_ahead(thin: Units, hot: [Heat], thick: Units, cool: [Heat]) {
  require 0 < thin <= thick, hot.size == cool.size, every at in 0..hot.size { hot[at] >= cool[at] }

  ahead = cooked_from_wet(thin, hot)
  behind = cooked_from_wet(thick, cool)
  claim ahead.wet <= behind.wet and (ahead.wet == 0 or ahead.set >= behind.set)
  claim ahead.browning >= behind.browning

  batter_sets_by_the_heat_that_it_has_taken_in(thin, hot)
  batter_sets_by_the_heat_that_it_has_taken_in(thick, cool)
  if hot.size > 0 {
    last = hot.size - 1
    thinner_or_hotter_stays_ahead(thin, hot[..last], thick, cool[..last])
    a = cooked_from_wet(thin, hot[..last])
    b = cooked_from_wet(thick, cool[..last])
    if a.set > 0 {
      thinner_or_hotter_is_never_slower(a, hot[last], b, cool[last])
    }
  }
}

// It has cooked no further than `start` could in so many ticks, on iron no hotter than this.
pub spec fn Cell.has_cooked_at_most(self, start: Cell, ticks: Int, iron: Heat) -> Bool {
  start.set <= @set
    and (@set - start.set) * heat_to_set + @warmth - start.warmth <= ticks * (iron - boiling)
    and @browning - start.browning <= ticks * browning_rate(start.set, iron)
}

// This is step 4 of the proof in warning.stet.
pub proof fn cooking_stays_bounded(cell: Cell, now: Heat, start: Cell, ticks: Size, iron: Heat) {
  require cell.has_cooked_at_most(start, ticks, iron), now <= iron, cell.depth() <= ladleful

  claim cell.cooked(now).has_cooked_at_most(start, ticks + 1, iron)
}
