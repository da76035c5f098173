import random
import ./cook { dosa_in, make, measures_in, new_breakfast, press_to, torn_area, wait }
import ./grid
import ./ladle { Pressure }
import ./orders { Dish, Width }

test "the cool patch keeps while a plate is on show, and fades before the next pour" {
  var kitchen = new_breakfast()
  fresh = kitchen.griddle.iron[grid.center]
  kitchen.pour()
  wait(edit kitchen, 100)
  cooled = kitchen.griddle.iron
  kitchen.serve()
  wait(edit kitchen, 100)
  kitchen.take_next_order()
  expect kitchen.griddle.iron == cooled
  wait(edit kitchen, 25)
  expect cooled[grid.center] < kitchen.griddle.iron[grid.center] < fresh
}

test "only the pressure can be set before the pour" {
  var kitchen = new_breakfast()
  for adjustment in [Adjustment.press_harder, :widen, :lift_or_lower] { kitchen.adjust(adjustment) }
  kitchen.pour()
  wait(edit kitchen, 10)
  expect kitchen.ladle.pressure == :steady
  expect kitchen.ladle.reach_cm() == 0.0 and not kitchen.ladle.is_lifted
}

test "each order starts in the middle at light pressure, which can go up and down before the pour" {
  var kitchen = new_breakfast()
  _ = make(edit kitchen, :paper)
  kitchen.take_next_order()
  expect kitchen.ladle.pressure == :light
  expect kitchen.ladle.reach_cm() == 0.0 and not kitchen.ladle.is_lifted
  for adjustment in [Adjustment.press_harder, :press_harder, :ease_off] {
    kitchen.adjust(adjustment)
  }

  expect kitchen.ladle.pressure == :steady
}

test "breakfast ends after six plates, however often each is served" {
  var kitchen = new_breakfast()
  for _ in 0..8 {
    kitchen.serve()
    kitchen.pour()
    kitchen.serve()
    kitchen.serve()
    kitchen.take_next_order()
  }

  expect kitchen.is_finished() and kitchen.plates.map(plate => plate.order) == kitchen.orders
}

type Move = pour | adjust(Adjustment) | wait(Ticks) | serve | bin | take_next_order
type Ticks = Int where 0 <= it <= 40

test "every plate holds one ladleful, whatever the cook does" (moves: List<Move>) {
  var kitchen = new_breakfast()
  for move in moves {
    match move {
      :pour => kitchen.pour()
      :adjust(adjustment) => kitchen.adjust(adjustment)
      :wait(ticks) => wait(edit kitchen, ticks)
      :serve => kitchen.serve()
      :bin => kitchen.bin()
      :take_next_order => kitchen.take_next_order()
    }
  }

  kitchen.serve()
  for plate in kitchen.plates {
    expect plate.dosa.cells.sum(cell => cell.wet + cell.set + cell.scraps) == 9000
  }
}

test "one good spiral gets three stars for any dish, on a fresh griddle or a used one" {
  dish = each(Dish.all)
  var kitchen = new_breakfast()
  for _ in 0..2 { expect verdict.points(dish, make(edit kitchen, dish)) >= 90 }
}

test "a puddle never gets a star, whenever it's served" {
  var kitchen = new_breakfast()
  kitchen.pour()
  if each(true, false) { kitchen.adjust(:lift_or_lower) }
  for _ in 0..90 {
    wait(edit kitchen, 25)
    measures = measures_in(kitchen)
    for dish in Dish.all { expect verdict.stars(verdict.points(dish, measures)) == 0 }
  }
}

test "a puddle that's stirred but never widened stays within 16 cm, and gets no star" {
  var kitchen = new_breakfast()
  press_to(edit kitchen, each(Pressure.all))
  kitchen.pour()
  wait(edit kitchen, each(12, 100))
  kitchen.adjust(:lift_or_lower)
  for _ in 0..45 {
    wait(edit kitchen, 25)
    measures = measures_in(kitchen)
    expect measures.diameter <= 16
    for dish in Dish.all { expect verdict.stars(verdict.points(dish, measures)) == 0 }
  }
}

test "one good spiral gets three stars for any dish, on the patch of a smaller or larger dosa" {
  var used = new_breakfast()
  _ = make(edit used, each(Dish.benne, :paper))
  for dish in Dish.all {
    var kitchen = copy used
    expect verdict.points(dish, make(edit kitchen, dish)) >= 90
  }
}

test "a rushed spiral is small and lumpy" {
  var kitchen = new_breakfast()
  rushed = make(edit kitchen, :masala, beat: 4)
  expect rushed.diameter < 28 and rushed.evenness < 70 and rushed.torn_spots == 0
}

test "a slow spiral tears on hot iron, but not on the last dosa's cool patch" {
  var kitchen = new_breakfast()
  expect make(edit kitchen, :masala, beat: 16).torn_spots > 30
  expect make(edit kitchen, :masala, beat: 16).torn_spots == 0
}

test "bearing down on a set dosa cuts its rim off, which shrinks it" {
  var kitchen = new_breakfast()
  cook.spiral(edit kitchen, :medium)
  wait(edit kitchen, 200)
  press_to(edit kitchen, :hard)
  wait(edit kitchen, 40)
  kitchen.serve()
  expect kitchen.plates[0].measures.piece_count > 1 and kitchen.plates[0].measures.diameter < 24
}

test "a ladle that's never lifted cracks the dosa once it has browned" {
  var kitchen = new_breakfast()
  cook.spiral(edit kitchen, each(Width.all))
  wait(edit kitchen, 300)
  kitchen.serve()
  expect kitchen.plates[0].measures.torn_spots > 40
}

test "half a minute of wild keys loses no batter, and what's left can be judged" {
  var kitchen = new_breakfast(), rng = random.new(each(0..12))
  kitchen.pour()
  for _ in 0..75 {
    key = Adjustment.all[rng.below(Adjustment.all.size)]
    for _ in 0..rng.between(1, 20) {
      kitchen.adjust(key)
      kitchen.tick()
    }
  }

  kitchen.serve()
  plate = kitchen.plates[0]
  expect plate.dosa.cells.sum(cell => cell.wet + cell.set + cell.scraps) == 9000
  expect plate.measures.torn_spots > 0 and plate.stars() == 0
}

test "at any moment of a slow spiral, easing off tears nothing more in the next tick" {
  var kitchen = new_breakfast(), spared = 0
  press_to(edit kitchen, each(Pressure.steady, :firm, :hard))
  kitchen.pour()
  for tick in 0..400 {
    if tick % 24 == 0 { kitchen.adjust(:widen) }
    var eased = copy kitchen
    eased.adjust(:ease_off)
    eased.tick()
    kitchen.tick()
    (pressed, lighter) = (dosa_in(kitchen).cells, dosa_in(eased).cells)
    expect grid.spots.all(spot => pressed[spot].was_torn or not lighter[spot].was_torn)
    spared += torn_area(kitchen) - torn_area(eased)
  }

  expect spared > 0
}

test "a slow spiral tears less in all at a lighter pressure" {
  counts = Pressure.all.map(pressure => {
    var kitchen = new_breakfast()
    press_to(edit kitchen, pressure)
    cook.spiral(edit kitchen, :small, beat: 24)
    torn_area(kitchen)
  })

  expect 0 < counts[0] < counts[1] < counts[2] < counts[3]
}

test "a dosa that's poured on the last one's patch lags behind one on fresh iron, all the way" {
  var used = new_breakfast(), fresh = new_breakfast()
  _ = make(edit used, each(Dish.kal, :paper))
  used.take_next_order()
  wait(edit used, each(0, 250))
  pour_and_lift(edit used)
  pour_and_lift(edit fresh)
  for tick in 1..=300 {
    used.tick()
    fresh.tick()
    (slow, quick) = (dosa_in(used), dosa_in(fresh))
    for spot in grid.spots {
      (behind, ahead) = (slow.cells[spot], quick.cells[spot])
      expect behind.set <= ahead.set and behind.browning <= ahead.browning
      if tick < 100 or ahead.depth() == 0 { continue }

      // It can only catch up once it's set right through, or black.
      expect behind.set < ahead.set or behind.wet == 0
      expect behind.browning < ahead.browning or behind.browning == 100 * batter.shade
    }
  }
}

fn pour_and_lift(edit kitchen: Kitchen) {
  kitchen.pour()
  kitchen.adjust(:lift_or_lower)
}

test "a binned dosa leaves its cool patch and the pressure, and nothing else" {
  var kitchen = new_breakfast()
  cook.prepare(edit kitchen, :masala, beat: 24)
  expect torn_area(kitchen) > 0
  cooled = kitchen.griddle
  kitchen.bin()
  expect kitchen.griddle == cooled and cooled.iron[grid.center] < 200 * heat.degree
  expect kitchen.stage is :waiting and kitchen.customer() == 0 and kitchen.plates.is_empty()
  expect kitchen.ladle == Ladle.new(Dish.masala.width.pressure) and kitchen.binned == 1
  kitchen.pour()
  expect dosa_in(kitchen).cells == Dosa.pour().cells
}

test "there's nothing to bin before the pour, after a bin or once the dosa is served" {
  var kitchen = new_breakfast()
  kitchen.adjust(:press_harder)
  if each(true, false) {
    cook.spiral(edit kitchen, :small)
    if each(true, false) { kitchen.serve() } else { kitchen.bin() }
  }

  before = kitchen
  kitchen.bin()
  expect kitchen.binned == before.binned and kitchen.ladle == before.ladle
  expect kitchen.customer() == before.customer() and kitchen.plates.size == before.plates.size
}
