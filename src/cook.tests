// A cook for tests, who uses only the player's controls, at a speed that a person can manage.
import random
import ./griddle { Flame }
import ./kitchen { Kitchen }
import ./measure { Measures }
import ./orders { Dish, Order, Width }

// The ticks between one press and the next, for a little under three presses a second.
pub const good_beat = 9

pub fn new_kitchen() -> Kitchen {
  var rng = random.new(1)
  Kitchen.new(edit rng)
}

// Starts a rush in which the customers order these dishes first, and the others in the menu's
// order.
pub fn new_rush(first: [Dish] = []) -> Kitchen {
  var rng = random.new(1), placed = orders.rush_hour(edit rng)
  for turn, dish in first + Dish.all.filter(dish => not first.has(dish)) {
    placed[turn].dish = dish
  }

  Kitchen.rush_hour(placed)
}

pub fn order(kitchen: Kitchen) -> Order { kitchen.order() else panic("nobody is there") }

pub fn wait(edit kitchen: Kitchen, ticks: Int) {
  for _ in 0..ticks { kitchen.tick() }
}

// Returns how many times to press harder, and how many times to widen.
table recipe(width: Width) -> (Int, Int) {
  :small  => (0, 9)
  :medium => (1, 11)
  :large  => (2, 13)
  :giant  => (3, 16)
}

pub fn spiral(edit kitchen: Kitchen, width: Width, beat: Int = good_beat) {
  (presses, reach) = recipe(width)
  for _ in 0..presses { kitchen.adjust(:press_harder) }
  kitchen.pour()
  wait(edit kitchen, 10)
  for _ in 0..reach {
    kitchen.adjust(:widen)
    wait(edit kitchen, beat)
  }

  wait(edit kitchen, 30)
}

// Makes this dish, whatever was ordered, and leaves it on the griddle.
pub fn prepare(edit kitchen: Kitchen, dish: Dish, beat: Int) {
  wait(edit kitchen, 50)
  spiral(edit kitchen, dish.width, beat)
  kitchen.adjust(:lift_or_lower)
  while kitchen.stage is :cooking(dosa) and Measures.of(dosa.cells).shade < dish.crispness.shade {
    wait(edit kitchen, 10)
  }
}

// Makes and serves this dish for the next order.
pub fn make(edit kitchen: Kitchen, dish: Dish, beat: Int = good_beat) -> Measures {
  kitchen.take_next_order()
  prepare(edit kitchen, dish, beat)
  kitchen.serve()
  kitchen.plates[kitchen.plates.size - 1].measures
}

// Always cooks for whoever has waited longest, and serves as soon as the browning is right. The
// flame is `wide` while a large or giant dosa is being spread. Any last plate is left on show.
pub fn work_the_rush(edit kitchen: Kitchen, usual: Flame, wide: Flame) {
  kitchen.set_flame(usual)
  while not kitchen.is_finished() {
    kitchen.take_next_order()
    dish = kitchen.order()?.dish else {
      kitchen.tick()
      continue
    }

    if dish.width is :large | :giant { kitchen.set_flame(wide) }
    spiral(edit kitchen, dish.width, beat: 8)
    kitchen.adjust(:lift_or_lower)
    kitchen.set_flame(usual)
    while kitchen.stage is :cooking(dosa) and Measures.of(dosa.cells).shade < dish.crispness.shade {
      kitchen.tick()
    }

    kitchen.serve()
  }
}
