// One breakfast, from the first pour to the last plate.
import random
import ./batter { Cell }
import ./dosa { Dosa, tears_in_a_tick }
import ./grid { Spot }
import ./griddle { Griddle }
import ./heat { Heat }
import ./ladle { Adjustment, Ladle }
import ./measure { Measures, Percent }
import ./orders { Order, breakfast, order_count }
import ./verdict

pub type Stage =
  | waiting  // The griddle is bare, and warming up.
  | cooking(Dosa)
  | served  // The last plate is on show, and time stands still.

pub data Plate { order: Order, dosa: Dosa, measures: Measures }

pub fn Plate.points(self) -> Percent { verdict.points(@order.dish, @measures) }

pub fn Plate.stars(self) -> Size { verdict.stars(@points()) }

pub type Kitchen {
  pub readonly orders: List<Order>,
  pub readonly plates: List<Plate> = [],
  pub readonly stage: Stage = :waiting,
  pub readonly griddle: Griddle,
  pub readonly ladle: Ladle,
}
  claim @orders.size == order_count
  claim if @stage is :served {
    1 <= @plates.size <= order_count
  } else {
    @plates.size < order_count
  }
  // Each plate goes to its own order, and no order is skipped or served twice.
  claim every turn in 0..@plates.size { @plates[turn].order == @orders[turn] }
  // What's judged is the dosa on the plate.
  claim every plate in @plates { plate.measures == Measures.of(plate.dosa.cells) }
  // Nothing changes an order, or a plate that has been served.
  claim every method {
    @orders == old @orders and (old @plates).is_prefix_of(@plates)
  }
  // Only serving adds a plate, or takes a dosa off the griddle.
  claim every method except [serve] {
    @plates == old @plates and if old @stage is :cooking(_) { @stage is :cooking(_) }
  }
  // Only time changes a dosa that's on the griddle, so no key can repair or replace it.
  claim every method except [tick, serve] {
    if old @stage is :cooking(_) { @stage == old @stage }
  }
  // Only time changes the iron, so the next order inherits the cool patch.
  claim every method except [tick] { @griddle == old @griddle }

pub fn Kitchen.new(edit rng: random.Rng) -> Kitchen {
  Kitchen { orders: breakfast(edit rng), griddle: Griddle.new(), ladle: Ladle.new() }
}

// Returns the position of the order that's being made, or has just been served.
pub fn Kitchen.turn(self) -> Size {
  if @stage is :served { @plates.size - 1 } else { @plates.size }
}

pub fn Kitchen.order(self) -> Order { @orders[@turn()] }

pub fn Kitchen.is_finished(self) -> Bool { @plates.size == order_count }

pub fn Kitchen.pour(edit self) {
  if @stage is :waiting { @stage = :cooking(Dosa.pour()) }
}

// The pressure can be chosen before the pour, but a spiral always starts from the middle.
pub fn Kitchen.adjust(edit self, adjustment: Adjustment) {
  if @stage is :cooking(_) or adjustment is :press_harder | :ease_off { @ladle.adjust(adjustment) }
}

pub fn Kitchen.tick(edit self) {
  // Time stands still while a plate is on show.
  claim if old @stage is :served { self == old self }

  // A cell tears exactly if the ladle pushes it too hard on its way. It then cooks just once, by
  // the batter that's left on it and the heat that's under it.
  claim if old @stage is :cooking(before) {
    @stage is :cooking(after) and every spot: Spot {
      is_torn = tears_in_a_tick(old @ladle, spot, before.cells[spot])
      layer = if is_torn { Cell { was_torn: true } } else { before.cells[spot] }
      has_cooked_from(after.cells[spot], layer, (old @griddle).iron[spot])
    }
  }

  // The iron answers to what's on it, and ends up cooler under any batter than it would have bare.
  claim if @stage is :waiting { @griddle.follows_bare(old @griddle) }
  claim if @stage is :cooking(after) {
    @griddle.follows(old @griddle, after.cells) and every spot: Spot {
      if after.cells[spot].depth() > 0 {
        @griddle.iron[spot] < (old @griddle).heat_after(spot, Cell {})
      }
    }
  }

  match edit @stage {
    :waiting => @griddle.tick_bare()
    :cooking(dosa) => {
      dosa.sweep(edit @ladle)
      dosa.settle()
      dosa.cook(@griddle.iron)
      @griddle.tick_under(dosa.cells)
    }
    :served => {}
  }
}

// Wet batter and scraps may have come or gone first, but the rest of `layer` stayed as it was.
spec fn has_cooked_from(cell: Cell, layer: Cell, iron: Heat) -> Bool {
  wet = cell.depth() - layer.set
  0 <= wet
    and cell.depth() <= batter.ladleful
    and cell == Cell { ..layer, wet, scraps: cell.scraps }.cooked(iron)
}

pub fn Kitchen.serve(edit self) {
  // The dosa goes on a plate of its own, exactly as it was on the griddle.
  claim if old @stage is :cooking(made) {
    @plates.size == old @plates.size + 1 and @plates[old @plates.size].dosa == made
  } else {
    self == old self
  }

  :cooking(dosa) = @stage else return
  @plates.push(Plate { order: @order(), dosa, measures: Measures.of(dosa.cells) })
  @stage = :served
}

pub fn Kitchen.take_next_order(edit self) {
  if @stage is :served and not @is_finished() {
    @stage = :waiting
    @ladle = Ladle.new()
  }
}
