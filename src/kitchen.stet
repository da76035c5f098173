// One breakfast or rush hour, from the first pour to the last plate.
import ./batter { Cell }
import ./dosa { Dosa, tears_in_a_tick }
import ./grid { Spot }
import ./griddle { Flame, Griddle }
import ./heat { Heat }
import ./ladle { Adjustment, Ladle, Pressure, steps_per_tick }
import ./measure { Measures, Percent }
import ./orders { Customer, Order, customers_at_breakfast, customers_in_rush }
import ./payment { Payment }
import ./queue { Queue }
import ./verdict

pub type Game =
  | breakfast    // The orders come one after another, with no hurry and no money.
  | rush(Queue)  // Customers queue up and pay, and the flame can be changed.

pub type Stage =
  | waiting  // The griddle is bare, and warming up.
  | cooking(Dosa)
  | served  // The last plate is on show, and time stands still.

pub data Plate {
  customer: Customer,
  order: Order,
  dosa: Dosa,
  measures: Measures,
  // There's no money at breakfast.
  payment: Payment? = none,
}

pub fn Plate.points(self) -> Percent { verdict.points(@order.dish, @measures) }

pub fn Plate.stars(self) -> Size { verdict.stars(@points()) }

pub type Kitchen {
  pub readonly game: Game,
  // These are in order of arrival.
  pub readonly orders: List<Order>,
  // These are in the order in which they were served.
  pub readonly plates: List<Plate> = [],
  // How many dosas have been scraped into the bin.
  pub readonly binned: Size = 0,
  pub readonly stage: Stage = :waiting,
  pub readonly griddle: Griddle,
  pub readonly ladle: Ladle,
}
  claim @orders.size == if @game is :breakfast { customers_at_breakfast } else { customers_in_rush }
  claim if @stage is :served { @plates.size >= 1 }
  // Each plate goes to its own order, and is paid for only in a rush.
  claim every plate in @plates {
    plate.customer < @orders.size
      and plate.order == @orders[plate.customer]
      and (plate.payment is none) == (@game is :breakfast)
  }
  // At breakfast, no order is skipped or served twice, and the flame stays on medium.
  claim if @game is :breakfast {
    (if @stage is :served {
      @plates.size <= customers_at_breakfast
    } else {
      @plates.size < customers_at_breakfast
    })
      and @griddle.flame == :medium
      and every customer in 0..@plates.size { @plates[customer].customer == customer }
  }
  // In a rush, each customer who has been served has one plate, and nobody else has any.
  claim if @game is :rush(queue) {
    every customer: Customer {
      @plates.count(plate => plate.customer == customer)
        == if queue.standings[customer] is :served { 1 } else { 0 }
    }
  }
  // A dosa on the griddle is always for a customer who's staying for it.
  claim if @game is :rush(queue) and @stage is :cooking(_) { queue.is_chosen_staying() }
  // Only a pour makes a customer stay.
  claim every method except [pour] {
    every customer: Customer {
      if @is_staying(customer) { (old self).is_staying(customer) }
    }
  }
  // The queue only moves forward, and only time moves its clock.
  claim every method {
    if old @game is :rush(before) {
      @game is :rush(after) and after.follows(before)
    } else {
      @game is :breakfast
    }
  }
  claim every method except [tick] {
    if old @game is :rush(before) { @game is :rush(after) and after.now == before.now }
  }
  // What's judged is the dosa on the plate.
  claim every plate in @plates { plate.measures == Measures.of(plate.dosa.cells) }
  // Nothing changes an order, or a plate that has been served.
  claim every method {
    @orders == old @orders and (old @plates).is_prefix_of(@plates)
  }
  // Only serving adds a plate.
  claim every method except [serve] { @plates == old @plates }
  // A dosa stays on the griddle, for the same order, until it's served or binned.
  claim every method except [serve, bin] {
    if old @stage is :cooking(_) {
      @stage is :cooking(_) and @customer() == (old self).customer()
    }
  }
  // Only time changes a dosa that's on the griddle, so no key can repair or replace it there.
  claim every method except [tick, serve, bin] {
    if old @stage is :cooking(_) { @stage == old @stage }
  }
  // Only a pour puts a dosa on the griddle, so one that's been binned never comes back.
  claim every method except [pour] {
    if @stage is :cooking(_) { old @stage is :cooking(_) }
  }
  claim every method except [bin] { @binned == old @binned }
  // Only time changes the iron, so the next order inherits the cool patch.
  claim every method except [tick] { @griddle.iron == (old @griddle).iron }
  claim every method except [tick, set_flame] { @griddle == old @griddle }
  // The flame stays set between orders.
  claim every method except [set_flame] { @griddle.flame == (old @griddle).flame }

pub fn Kitchen.breakfast(take orders: List<Order>) -> Kitchen {
  require orders.size == customers_at_breakfast

  Kitchen { game: :breakfast, orders, griddle: Griddle.new(), ladle: Ladle.new() }
}

pub fn Kitchen.rush_hour(take orders: List<Order>) -> Kitchen {
  require orders.size == customers_in_rush

  Kitchen { game: :rush(Queue.new()), orders, griddle: Griddle.new(), ladle: Ladle.new() }
}

// Returns whose order is being made, or has just been served. It's none while a rush's queue is
// empty.
pub fn Kitchen.customer(self) -> Customer? {
  if @stage is :served { return @plates[@plates.size - 1].customer }
  match @game {
    :breakfast => @plates.size
    :rush(queue) => try queue.chosen
  }
}

pub fn Kitchen.order(self) -> Order? { @orders[try @customer()] }

// Nothing is on the griddle and nothing has been served, though a dosa may have been binned.
pub fn Kitchen.is_at_start_of_breakfast(self) -> Bool {
  @game is :breakfast and @stage is :waiting and @plates.is_empty()
}

pub fn Kitchen.is_finished(self) -> Bool {
  // A rush ends just when everyone has either had a plate or left, and nobody has done both.
  claim if @game is :rush(queue) {
    result == every customer: Customer {
      @plates.count(plate => plate.customer == customer)
        == if queue.standings[customer] is :left { 0 } else { 1 }
    }
  }

  match @game {
    :breakfast => @plates.size == customers_at_breakfast
    :rush(queue) => queue.is_over()
  }
}

pub fn Kitchen.plate_for(self, customer: Customer) -> read Plate? {
  @plates.first_where(plate => plate.customer == customer)
}

pub fn Kitchen.takings(self) -> Int {
  @plates.sum(plate => if plate.payment is some(paid) { paid.total() } else { 0 })
}

// Returns how near the ladle is to tearing the dosa, which is 0 if there's none on the griddle.
pub fn Kitchen.drag(self) -> Size { @drag_at(@ladle.pressure) }

// Returns the drag that the ladle would have at this pressure.
pub fn Kitchen.drag_at(self, pressure: Pressure) -> Size {
  :cooking(dosa) = @stage else return 0
  dosa.drag(@ladle.with_pressure(pressure), @griddle)
}

pub fn Kitchen.choose_next(edit self) {
  claim @ladle == old @ladle

  if @stage is :waiting and edit @game is :rush(queue) { queue.choose_next() }
}

pub fn Kitchen.set_flame(edit self, flame: Flame) {
  claim @ladle == old @ladle

  if @game is :rush(_) and @stage is not :served { @griddle.set_flame(flame) }
}

pub fn Kitchen.pour(edit self) {
  // It's for whoever is chosen, and is refused only if nobody is there.
  claim @customer() == (old self).customer()
  claim if old @stage is :waiting { (@stage is :cooking(_)) == (@customer() is not none) }

  // It's a fresh ladleful, with nothing from any earlier dosa, and never replaces one.
  claim if @stage is :cooking(poured) {
    if old @stage is :cooking(before) { poured == before } else { poured == Dosa.pour() }
  }

  // It keeps nobody else.
  claim every customer: Customer {
    is_poured_for = @stage is :cooking(_) and @game is :rush(queue) and queue.chosen == customer
    @is_staying(customer) == ((old self).is_staying(customer) or is_poured_for)
  }

  if @stage is not :waiting or @customer() is none { return }
  @stage = :cooking(Dosa.pour())
  if edit @game is :rush(queue) { queue.keep_chosen() }
}

// The pressure can be chosen before the pour, but a spiral always starts from the middle.
pub fn Kitchen.adjust(edit self, adjustment: Adjustment) {
  if @stage is :cooking(_) or adjustment is :press_harder | :ease_off { @ladle.adjust(adjustment) }
}

pub fn Kitchen.tick(edit self) {
  // Time stands still while a plate is on show.
  claim if old @stage is :served { self == old self }

  // Three claims describe a cell's tick. The first is the rule: a cell tears exactly if the ladle
  // pushes it too hard on its way. It then cooks just once, by the batter that's left on it and the
  // heat that's under it.
  claim if old @stage is :cooking(before) {
    @stage is :cooking(after) and every spot: Spot {
      is_torn = tears_in_a_tick(old @ladle, spot, before.cells[spot])
      layer = if is_torn { Cell { was_torn: true } } else { before.cells[spot] }
      has_cooked_from(after.cells[spot], layer, (old @griddle).iron[spot])
    }
  }

  // The rule leaves open where the wet batter goes. The second claim says that only the dosa, the
  // ladle and the iron decide that, so the flame and the queue have no part in it.
  claim if old @stage is :cooking(before) {
    @stage is :cooking(after)
      and after.cells == cells_after_a_tick(before, old @ladle, (old @griddle).iron)
  }

  // The third ties this code to the proof in warning.stet. That's about a run of ticks, so it needs
  // one tick as a relation between two kitchens, and only for the cells that don't tear.
  claim if old @stage is :cooking(_) { @is_a_tick_after(old self, (old @griddle).flame) }

  // The iron answers to what's on it, and ends up cooler under any batter than it would have bare.
  claim if @stage is :waiting { @griddle.follows_bare(old @griddle) }
  claim if @stage is :cooking(after) {
    @griddle.follows(old @griddle, after.cells) and every spot: Spot {
      if after.cells[spot].depth() > 0 {
        @griddle.iron[spot] < (old @griddle).heat_after(spot, Cell {})
      }
    }
  }

  // The queue's clock keeps step with the griddle.
  claim if old @stage is not :served and old @game is :rush(before) {
    @game is :rush(after) and after.now == before.now + 1
  }

  match edit @stage {
    :waiting => @griddle.tick_bare()
    :cooking(dosa) => {
      dosa.sweep(edit @ladle)
      dosa.settle()
      dosa.cook(@griddle.iron)
      @griddle.tick_under(dosa.cells)
    }
    :served => return
  }

  if edit @game is :rush(queue) { queue.tick() }
}

pub fn Kitchen.serve(edit self) {
  // The dosa goes on a plate of its own, exactly as it was on the griddle.
  claim if old @stage is :cooking(made) {
    @plates.size == old @plates.size + 1 and @plates[old @plates.size].dosa == made
  } else {
    self == old self
  }

  // In a rush it goes to the chosen customer, and the takings rise by just what they pay for it.
  claim if old @stage is :cooking(_) and old @game is :rush(before) {
    plate = @plates[old @plates.size]
    before.chosen is some(chosen)
      and plate.customer == chosen
      and plate.payment is some(paid)
      and paid == Payment.of(plate.order.dish.width, plate.stars(), before.seconds_left(chosen))
      and @takings() == (old self).takings() + paid.bill + paid.tip
  }

  :cooking(dosa) = @stage else return
  customer = @customer() else panic("the dosa is for nobody")
  var plate = Plate { customer, order: @orders[customer], dosa, measures: Measures.of(dosa.cells) }
  if edit @game is :rush(queue) {
    plate.payment = Payment.of(plate.order.dish.width, plate.stars(), queue.seconds_left(customer))
    queue.serve_chosen()
  }

  @plates.push(plate)
  @stage = :served
}

// Scrapes the dosa off. Its cool patch stays, and so does the customer that it was poured for.
pub fn Kitchen.bin(edit self) {
  claim if old @stage is :cooking(_) {
    @stage is :waiting
      and @binned == old @binned + 1
      and @ladle.pressure == (old @ladle).pressure
      and not @ladle.is_lifted
  } else {
    self == old self
  }

  // It costs no order, customer, time or money.
  claim @customer() == (old self).customer()
    and @game == old @game
    and @takings() == (old self).takings()

  if @stage is not :cooking(_) { return }
  @stage = :waiting
  @ladle = Ladle.new(@ladle.pressure)
  @binned += 1
}

pub fn Kitchen.take_next_order(edit self) {
  if @stage is :served and not @is_finished() {
    @stage = :waiting
    @ladle = Ladle.new()
  }
}

// The rest only defines terms for the claims above.

spec fn Kitchen.is_staying(self, customer: Customer) -> Bool {
  @game is :rush(queue) and queue.standings[customer] is :staying
}

// Wet batter and scraps may have come or gone first, but the rest of `layer` stayed as it was.
spec fn has_cooked_from(cell: Cell, layer: Cell, iron: Heat) -> Bool {
  wet = cell.depth() - layer.set
  0 <= wet
    and cell.depth() <= batter.ladleful
    and cell == Cell { ..layer, wet, scraps: cell.scraps }.cooked(iron)
}

spec fn cells_after_a_tick(before: Dosa, held: Ladle, iron: [Heat]) -> [Cell] {
  if iron.size != grid.spot_count { return [] }
  var dosa = before, ladle = held
  dosa.sweep(edit ladle)
  dosa.settle()
  dosa.cook(iron)
  dosa.cells
}

// The dosa, the ladle and the iron are as they'd be after a tick of `before` at this flame.
pub spec fn Kitchen.is_a_tick_after(self, before: Kitchen, flame: Flame) -> Bool {
  (:cooking(was), :cooking(now)) = (before.stage, @stage) else return false
  @ladle == before.ladle.after(steps_per_tick)
    and @griddle.follows(before.griddle.with_flame(flame), now.cells)
    and every spot: Spot {
      tears_in_a_tick(before.ladle, spot, was.cells[spot])
        or has_cooked_from(now.cells[spot], was.cells[spot], before.griddle.iron[spot])
    }
}
