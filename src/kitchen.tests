import ./grid

fn new_kitchen() -> Kitchen {
  var rng = random.new(1)
  Kitchen.new(edit rng)
}

fn Kitchen.wait(edit self, ticks: Int) {
  for _ in 0..ticks { @tick() }
}

test "the cool patch keeps while a plate is on show, and fades before the next pour" {
  var kitchen = new_kitchen()
  fresh = kitchen.griddle.iron[grid.center]
  kitchen.pour()
  kitchen.wait(100)
  cooled = kitchen.griddle.iron
  kitchen.serve()
  kitchen.wait(100)
  kitchen.take_next_order()
  expect kitchen.griddle.iron == cooled
  kitchen.wait(25)
  expect cooled[grid.center] < kitchen.griddle.iron[grid.center] < fresh
}

test "only the pressure can be set before the pour" {
  var kitchen = new_kitchen()
  for adjustment in [Adjustment.press_harder, :widen, :lift_or_lower] { kitchen.adjust(adjustment) }
  kitchen.pour()
  kitchen.wait(10)
  expect kitchen.ladle.pressure == :steady
  expect kitchen.ladle.reach_cm() == 0.0 and not kitchen.ladle.is_lifted
}

test "breakfast ends after six plates, however often each is served" {
  var kitchen = new_kitchen()
  for _ in 0..8 {
    kitchen.serve()
    kitchen.pour()
    kitchen.serve()
    kitchen.serve()
    kitchen.take_next_order()
  }

  expect kitchen.is_finished() and kitchen.plates.map(plate => plate.order) == kitchen.orders
}

type Move = pour | adjust(Adjustment) | wait(Ticks) | serve | take_next_order
type Ticks = Int where 0 <= it <= 40

test "every plate holds one ladleful, whatever the cook does" (moves: List<Move>) {
  var kitchen = new_kitchen()
  for move in moves {
    match move {
      :pour => kitchen.pour()
      :adjust(adjustment) => kitchen.adjust(adjustment)
      :wait(ticks) => kitchen.wait(ticks)
      :serve => kitchen.serve()
      :take_next_order => kitchen.take_next_order()
    }
  }

  kitchen.serve()
  for plate in kitchen.plates {
    expect plate.dosa.cells.sum(cell => cell.wet + cell.set + cell.scraps) == 9000
  }
}
