// One ladleful of batter on the griddle, and every way that it can move.
import random
import ./batter { Cell, Units, ladleful }
import ./grid { Side, Spot }
import ./griddle { Griddle }
import ./heat { Heat }
import ./ladle {
  Contact, Ladle, a_lighter_ladle_rides_higher, pressure_never_steers, steps_add_up, steps_per_tick,
}

pub type Dosa {
  pub readonly cells: List<Cell>,
  // Decides which way a unit goes when it can't be shared. Always rounding to the nearest would
  // favor the grid's axes, and make a diamond.
  dice: random.Rng,
} where cells.size == grid.spot_count
  // No batter is ever made or lost.
  claim total(@cells) == ladleful
  // None of it leaves the griddle.
  claim is_within_rim(@cells)

spec fn total(cells: [Cell]) -> Int { cells.sum(cell => cell.wet + cell.set + cell.scraps) }

spec fn is_within_rim(cells: [Cell]) -> Bool {
  cells.size == grid.spot_count and every spot in 0..grid.spot_count {
    grid.is_on_griddle(spot) or cells[spot].depth() + cells[spot].scraps == 0
  }
}

// A heap on one spot has run out into a puddle after settling this many times.
const pouring_steps = 100

// Returns a puddle in the middle of the griddle.
pub fn Dosa.pour() -> Dosa {
  var cells = List.filled(grid.spot_count, Cell {})
  cells[grid.center].wet = ladleful
  var dosa = Dosa { cells, dice: random.new(0) }
  for _ in 0..pouring_steps { dosa.settle() }
  dosa
}

// Cooks for one tick, given the iron's heat at each spot.
pub fn Dosa.cook(edit self, iron: [Heat]) {
  require iron.size == grid.spot_count

  // Each cell cooks by its own batter and its own heat, and by nothing else.
  claim every spot in 0..grid.spot_count { @cells[spot] == (old @cells)[spot].cooked(iron[spot]) }

  for spot in 0..grid.spot_count { @cells[spot] = @cells[spot].cooked(iron[spot]) }
}

// Lets batter that's heaped too high run a little way, equally to each side.
pub fn Dosa.settle(edit self) {
  claim every spot in 0..grid.spot_count { has_same_set_layer(@cells[spot], (old @cells)[spot]) }

  for spot in grid.spots {
    share = @cells[spot].overflow() / Side.all.size
    if share == 0 { continue }
    for side in Side.all { @move_wet(spot, side, share) }
  }
}

// The contacts come from the center outward, so one call passes batter all the way to the ladle's
// outer edge.
pub fn Dosa.spread(edit self, ladle: Ladle) {
  claim if ladle.is_lifted { @cells == old @cells }

  // Batter that's all wet never tears, whatever the ladle does.
  claim every spot in 0..grid.spot_count {
    if (old @cells)[spot].set == 0 { has_same_set_layer(@cells[spot], (old @cells)[spot]) }
  }

  // Only batter that's under the ladle can tear.
  claim every spot in 0..grid.spot_count {
    if not ladle.touches(spot) { has_same_set_layer(@cells[spot], (old @cells)[spot]) }
  }

  // It tears exactly where it's pushed too hard.
  claim every spot in 0..grid.spot_count {
    if tears(ladle, spot, (old @cells)[spot]) {
      is_torn_open(@cells[spot])
    } else {
      has_same_set_layer(@cells[spot], (old @cells)[spot])
    }
  }

  contacts = ladle.contacts()
  for done, contact in contacts {
    invariant every spot in 0..grid.spot_count {
      if tears(ladle, spot, (old @cells)[spot])
          and contacts[..done].any(past => past.spot == spot) {
        is_torn_open(@cells[spot])
      } else {
        has_same_set_layer(@cells[spot], (old @cells)[spot])
      }
    }

    @press(contact)
  }
}

spec fn tears(ladle: Ladle, spot: Spot, cell: Cell) -> Bool {
  ladle.contact_at(spot) is some(contact) and is_pushed_too_hard(cell, contact)
}

// Moves the ladle on by one tick, and spreads at each step of the way.
pub fn Dosa.sweep(edit self, edit ladle: Ladle) {
  claim ladle == (old ladle).after(steps_per_tick)
  claim if ladle.is_lifted { @cells == old @cells }
  claim every spot in 0..grid.spot_count {
    if tears_in_a_tick(old ladle, spot, (old @cells)[spot]) {
      is_torn_open(@cells[spot])
    } else {
      has_same_set_layer(@cells[spot], (old @cells)[spot])
    }
  }

  for done in 0..steps_per_tick {
    invariant ladle == (old ladle).after(done)
    invariant every spot in 0..grid.spot_count {
      if any step in 1..=done { tears((old ladle).after(step), spot, (old @cells)[spot]) } {
        is_torn_open(@cells[spot])
      } else {
        has_same_set_layer(@cells[spot], (old @cells)[spot])
      }
    }

    ladle.step()
    @spread(ladle)
  }
}

pub spec fn tears_in_a_tick(ladle: Ladle, spot: Spot, cell: Cell) -> Bool {
  // Only set batter tears, and only where a lowered ladle passes.
  claim if result {
    cell.set > 0
      and not ladle.is_lifted
      and any step in 1..=steps_per_tick { ladle.after(step).touches(spot) }
  }

  any step in 1..=steps_per_tick { tears(ladle.after(step), spot, cell) }
}

// This is about one tick. Over many, a lighter ladle leaves thicker batter, which sets deeper.
pub proof fn less_pressure_never_tears_more(lighter: Ladle, harder: Ladle, spot: Spot, cell: Cell) {
  require lighter.is_no_harder_than(harder)

  claim if tears(lighter, spot, cell) { tears(harder, spot, cell) }
  claim if tears_in_a_tick(lighter, spot, cell) { tears_in_a_tick(harder, spot, cell) }

  a_lighter_ladle_rides_higher(lighter, harder, spot)
  prove every step in 1..=steps_per_tick {
    if tears(lighter.after(step), spot, cell) { tears(harder.after(step), spot, cell) }
  } by {
    pressure_never_steers(lighter, harder, step)
  }
}

// The drag looks ahead by half a second, so that the player has time to lift the ladle.
const warning_ticks = 13
const warning_steps = warning_ticks * steps_per_tick

const risky_drag = 80

// At such a drag, the ladle is drawn red and the cue says that it's dragging.
pub fn is_red(drag: Size) -> Bool { drag >= risky_drag }

// Returns the greatest strain on any batter that the ladle is on, or is about to pass over. It's at
// least risky if that batter could have set enough to tear by the time that the ladle gets there.
pub fn Dosa.drag(self, ladle: Ladle, griddle: Griddle) -> Size {
  // The drag is at its height before anything tears.
  claim every spot: Spot {
    if tears_in_a_tick(ladle, spot, @cells[spot]) { result >= 100 }
  }

  // It's only that high if the ladle is on course for batter that it would tear.
  claim if result >= 100 {
    any step in 0..=warning_steps { @tears_under(ladle.after(step)) }
  }

  // It's risky if the ladle is on course for batter that could tear by then.
  claim every step in 1..=warning_steps {
    if @could_tear_under(
      ladle.after(step),
      (step - 1) / steps_per_tick,
      griddle.hottest_within(warning_ticks),
    ) {
      result >= risky_drag
    }
  }

  iron = griddle.hottest_within(warning_ticks)
  var ahead = ladle, greatest = 0
  for done in 0..=warning_steps {
    invariant ahead == ladle.after(done)
    invariant (greatest >= 100) == any step in 0..done { @tears_under(ladle.after(step)) }
    invariant every step in 1..done {
      if @could_tear_under(ladle.after(step), (step - 1) / steps_per_tick, iron) {
        greatest >= risky_drag
      }
    }

    // In each tick, the ladle takes its steps before the batter cooks.
    ticks_cooked = max(done - 1, 0) / steps_per_tick
    greatest = max(greatest, @drag_under(ahead, ticks_cooked, iron))
    ahead.step()
  }

  greatest
}

// The ladle gets here after the batter has cooked for `ticks` more, on iron no hotter than `iron`.
fn Dosa.drag_under(self, ladle: Ladle, ticks: Size, iron: Heat) -> Size {
  claim (result >= 100) == @tears_under(ladle)
  claim if @could_tear_under(ladle, ticks, iron) { result >= risky_drag }

  ladle.contacts().map(contact => drag_on(@cells[contact.spot], contact, ticks, iron)).max() else 0
}

fn drag_on(cell: Cell, contact: Contact, ticks: Size, iron: Heat) -> Size {
  could_tear = strain(cell.most_cooked(ticks, iron), contact) >= 100
  max(strain(cell, contact), if could_tear { risky_drag } else { 0 })
}

spec fn Dosa.tears_under(self, ladle: Ladle) -> Bool {
  any spot: Spot { tears(ladle, spot, @cells[spot]) }
}

spec fn Dosa.could_tear_under(self, ladle: Ladle, ticks: Size, iron: Heat) -> Bool {
  any spot: Spot { tears(ladle, spot, @cells[spot].most_cooked(ticks, iron)) }
}

// This is step 5 of the proof in warning.stet. `cell` is what the batter at this spot has become
// after so many ticks.
pub proof fn a_low_drag_spares_the_batter(
  dosa: Dosa,
  ladle: Ladle,
  griddle: Griddle,
  ticks: Size,
  spot: Spot,
  cell: Cell,
) {
  iron = griddle.hottest_within(warning_ticks)

  require ticks < warning_ticks, cell.has_cooked_at_most(dosa.cells[spot], ticks, iron)
  require not is_red(dosa.drag(ladle, griddle))

  claim not tears_in_a_tick(ladle.after(ticks * steps_per_tick), spot, cell)

  prove every step in 1..=steps_per_tick {
    not tears(ladle.after(ticks * steps_per_tick).after(step), spot, cell)
  } by {
    steps = ticks * steps_per_tick + step
    steps_add_up(ladle, ticks * steps_per_tick, step)
    prove if tears(ladle.after(steps), spot, cell) {
      dosa.could_tear_under(ladle.after(steps), (steps - 1) / steps_per_tick, iron)
    }
  }
}

// Returns how near a cell is to tearing, as a percentage. It tears at 100.
fn strain(cell: Cell, contact: Contact) -> Size {
  claim (result >= 100) == is_pushed_too_hard(cell, contact)

  digging = 100 * cell.set / (contact.safe_depth + 1)
  cracking = min(100 * cell.set / contact.clearance, 100 * cell.browning / batter.brittle)
  max(digging, cracking)
}

// The ladle digs into set batter that it can't ride over, and cracks any brittle batter it touches.
spec fn is_pushed_too_hard(cell: Cell, contact: Contact) -> Bool {
  cell.set > 0
    and (cell.set > contact.safe_depth
      or (cell.set >= contact.clearance and cell.browning >= batter.brittle))
}

// Squeezes out the wet batter that doesn't fit under the ladle, and may tear the set batter.
fn Dosa.press(edit self, contact: Contact) {
  // Set batter that's pushed too hard tears, and all other set batter stays as it was.
  claim every spot in 0..grid.spot_count {
    if spot == contact.spot and is_pushed_too_hard((old @cells)[spot], contact) {
      is_torn_open(@cells[spot])
    } else {
      has_same_set_layer(@cells[spot], (old @cells)[spot])
    }
  }

  cell = @cells[contact.spot]
  if strain(cell, contact) >= 100 {
    @tear(contact.spot)
    @push_outward(contact.spot, cell.wet)
  } else {
    @push_outward(contact.spot, cell.wet_above(contact.clearance))
  }
}

spec fn has_same_set_layer(a: Cell, b: Cell) -> Bool {
  a.set == b.set and a.warmth == b.warmth and a.browning == b.browning and a.was_torn == b.was_torn
}

// Any batter that fills the hole starts to cook afresh.
spec fn is_torn_open(cell: Cell) -> Bool { has_same_set_layer(cell, Cell { was_torn: true }) }

// Rips the set layer off the iron, and leaves it crumpled on the outer side of the hole.
fn Dosa.tear(edit self, spot: Spot) {
  cell = @cells[spot]
  @cells[spot] = Cell { wet: cell.wet, was_torn: true }
  @cells[grid.next_outward(spot)].scraps += cell.set + cell.scraps
}

// Each side takes its share of what's still left, so rounding strands nothing.
fn Dosa.push_outward(edit self, spot: Spot, amount: Units) {
  var amount_left = amount, weight_left = Side.all.sum(side => grid.outwardness(spot, side))
  for side in Side.all {
    weight = grid.outwardness(spot, side)
    if weight == 0 { continue }
    share = (amount_left * weight + @dice.below(weight_left)) / weight_left
    @move_wet(spot, side, share)
    amount_left -= share
    weight_left -= weight
  }
}

// The griddle's rim holds back batter that would go over it.
fn Dosa.move_wet(edit self, from: Spot, side: Side, amount: Units) {
  require amount <= @cells[from].wet

  to = grid.neighbor(from, side) else return
  @cells[from].wet -= amount
  @cells[to].wet += amount
}
