// Whole rush hours, played in the kitchen with no screen.
import ./cook { new_breakfast, new_rush, queue_in, wait }
import ./grid
import ./griddle { Flame }
import ./kitchen { Kitchen, Plate }
import ./measure { Measures }
import ./payment { Payment }

fn spiral_and_lift(edit kitchen: Kitchen, beat: Int = 8) {
  cook.spiral(edit kitchen, cook.order(kitchen).dish.width, beat)
  kitchen.adjust(:lift_or_lower)
}

fn serve_after(edit kitchen: Kitchen, ticks: Int) -> Plate {
  wait(edit kitchen, ticks)
  kitchen.serve()
  kitchen.plates[kitchen.plates.size - 1]
}

test "the second customer can be served first, with the dosa that breakfast would have made" {
  var kitchen = new_rush([:kal, :plain]), breakfast = new_breakfast()
  kitchen.choose_next()
  spiral_and_lift(edit kitchen)
  kitchen.choose_next()
  plate = serve_after(edit kitchen, 240)
  expect plate.order == kitchen.orders[1] and plate.points() == 99
  expect plate.measures is Measures { diameter: 27, shade: 51, .. }
  expect plate.payment == Payment { bill: 50, tip: 25 } and kitchen.takings() == 75
  spiral_and_lift(edit breakfast)
  expect plate.dosa.cells == serve_after(edit breakfast, 240).dosa.cells

  // Neither time nor keys count while the plate is on show.
  wait(edit kitchen, 2000)
  kitchen.choose_next()
  kitchen.set_flame(:high)
  kitchen.take_next_order()
  waiting = queue_in(kitchen)
  expect waiting.line() == [0, 2] and waiting.chosen == 0 and waiting.patience_left(0) == 632
  expect kitchen.griddle.flame == :medium
}

test "a pour on a customer's last tick keeps them, but earns no tip" {
  var kitchen = new_rush([:plain])
  wait(edit kitchen, 999)
  spiral_and_lift(edit kitchen)
  plate = serve_after(edit kitchen, 240)
  expect plate.customer == 0 and plate.points() == 99 and plate.payment == Payment { bill: 50 }
  expect queue_in(kitchen).standings[..3] == [:served, :left, :left]
  expect queue_in(kitchen).line() == [3, 4, 5, 6]
}

test "a two-star dosa earns half its price, and no tip" {
  var kitchen = new_rush([:family])
  spiral_and_lift(edit kitchen, beat: 10)
  plate = serve_after(edit kitchen, 120)
  expect plate.points() == 89 and plate.stars() == 2 and plate.payment == Payment { bill: 40 }
}

test "puddles earn nothing, and nothing can be poured until the next customer comes" {
  var kitchen = new_rush()
  for _ in 0..2 {
    kitchen.pour()
    expect serve_after(edit kitchen, 0).payment == Payment {}
    kitchen.take_next_order()
  }

  wait(edit kitchen, 249)
  kitchen.pour()
  kitchen.choose_next()
  expect kitchen.stage is :waiting
    and kitchen.customer() is none
    and queue_in(kitchen).line().is_empty()
  kitchen.tick()
  kitchen.pour()
  expect kitchen.stage is :cooking(_) and kitchen.customer() == 2
}

test "the pressure stays when another customer is chosen, or the chosen one leaves" {
  var kitchen = new_rush()
  kitchen.adjust(:press_harder)
  kitchen.choose_next()
  wait(edit kitchen, 1000)
  expect kitchen.customer() == 2 and kitchen.ladle.pressure == :steady
}

test "a giant spiral tears on a high flame" {
  var kitchen = new_rush([:family])
  kitchen.set_flame(:high)
  wait(edit kitchen, 300)
  expect 304_000 < kitchen.griddle.iron[grid.center] < 307_000
  spiral_and_lift(edit kitchen)
  expect serve_after(edit kitchen, 0).measures.torn_spots > 50
}

fn worked_rush(usual: Flame, wide: Flame) -> Kitchen {
  var kitchen = new_rush()
  cook.work_the_rush(edit kitchen, usual, wide)
  kitchen
}

test "on a medium flame, three customers leave" {
  kitchen = worked_rush(usual: :medium, wide: :medium)
  expect kitchen.plates.map(plate => plate.customer) == [0, 1, 2, 3, 4, 7, 9]
  expect queue_in(kitchen).standings.count(standing => standing is :left) == 3
  expect kitchen.takings() == 399
}

test "on a high flame, nobody leaves, but both giants tear" {
  kitchen = worked_rush(usual: :high, wide: :high)
  expect kitchen.plates.size == 10 and kitchen.takings() == 672
  for giant in kitchen.plates[8..] { expect giant.stars() == 2 and giant.measures.torn_spots >= 5 }
}

test "with the flame turned down for each wide spiral, all ten give three stars" {
  kitchen = worked_rush(usual: :high, wide: :medium)
  expect kitchen.plates.count(plate => plate.stars() == 3) == 10 and kitchen.takings() == 770
}

test "a customer whose dosa was binned never leaves, chosen or not, but loses their tip" {
  var kitchen = new_rush([:plain])
  kitchen.pour()
  kitchen.bin()
  if each(true, false) { kitchen.choose_next() }
  wait(edit kitchen, 4000)
  expect queue_in(kitchen).line() == [0] and kitchen.customer() == 0 and not kitchen.is_finished()
  spiral_and_lift(edit kitchen)
  expect serve_after(edit kitchen, 240).payment == Payment { bill: 50 } and kitchen.is_finished()
}

test "a dosa can be binned after its customer's time is up, and someone else served first" {
  var kitchen = new_rush()
  kitchen.pour()
  wait(edit kitchen, 1100)
  kitchen.bin()
  kitchen.tick()
  expect kitchen.customer() == 0
  kitchen.choose_next()
  kitchen.pour()
  expect serve_after(edit kitchen, 0).customer == 2
  kitchen.take_next_order()
  expect kitchen.customer() == 0 and queue_in(kitchen).line() == [0, 3, 4, 5]
}

test "a dosa for someone whose first was binned can't be passed to another customer" {
  var kitchen = new_rush()
  for _ in 0..2 {
    kitchen.pour()
    kitchen.bin()
    kitchen.choose_next()
  }

  kitchen.pour()
  kitchen.choose_next()
  expect serve_after(edit kitchen, 0).customer == 0
}
