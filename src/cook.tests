// A cook for tests, who uses only the player's controls, at a speed that a person can manage.
import random
import ./dosa { Dosa }
import ./griddle { Flame }
import ./kitchen { Kitchen }
import ./ladle { Pressure }
import ./measure { Measures }
import ./orders { Dish, Order, Width }
import ./queue { Queue }

// The ticks between one press and the next, for a little under three presses a second.
pub const good_beat = 9

pub fn new_breakfast() -> Kitchen {
  var rng = random.new(1)
  Kitchen.breakfast(orders.breakfast(edit rng))
}

// Starts a rush in which the customers order these dishes first, and the others in the menu's
// order.
pub fn new_rush(first: [Dish] = []) -> Kitchen {
  var rng = random.new(1), placed = orders.rush_hour(edit rng)
  for customer, dish in first + Dish.all.filter(dish => not first.has(dish)) {
    placed[customer].dish = dish
  }

  Kitchen.rush_hour(placed)
}

pub fn order(kitchen: Kitchen) -> Order { kitchen.order() else panic("nobody is there") }

pub fn queue_in(kitchen: Kitchen) -> Queue {
  :rush(queue) = kitchen.game else panic("it isn't a rush")
  queue
}

pub fn dosa_in(kitchen: Kitchen) -> Dosa {
  :cooking(dosa) = kitchen.stage else panic("it has left the griddle")
  dosa
}

pub fn measures_in(kitchen: Kitchen) -> Measures { Measures.of(dosa_in(kitchen).cells) }

// Returns how many cm² of the dosa on the griddle have ever torn.
pub fn torn_area(kitchen: Kitchen) -> Int { dosa_in(kitchen).cells.count(cell => cell.was_torn) }

pub fn wait(edit kitchen: Kitchen, ticks: Int) {
  for _ in 0..ticks { kitchen.tick() }
}

// Presses harder until the pressure is at least this.
pub fn press_to(edit kitchen: Kitchen, pressure: Pressure) {
  for _ in Int(kitchen.ladle.pressure)..Int(pressure) { kitchen.adjust(:press_harder) }
}

pub data Recipe { pressure: Pressure, taps: Size }

pub table recipe(width: Width) -> Recipe {
  :small  => Recipe { pressure: :light, taps: 9 }
  :medium => Recipe { pressure: :steady, taps: 11 }
  :large  => Recipe { pressure: :firm, taps: 13 }
  :giant  => Recipe { pressure: :hard, taps: 16 }
}

// Returns whether each tick of a spiral starts with a tap of →. There are 10 ticks before the first
// tap, a beat after each, and then 30 ticks for the last turn.
pub fn rhythm(width: Width, beat: Int) -> List<Bool> {
  tapping = List.filled_by(recipe(width).taps * beat, tick => tick % beat == 0)
  List.filled(10, false) + tapping + List.filled(30, false)
}

pub fn play_tick(edit kitchen: Kitchen, is_tap: Bool) {
  if is_tap { kitchen.adjust(:widen) }
  kitchen.tick()
}

// Pours and spreads a dosa, and leaves the ladle down.
pub fn spiral(edit kitchen: Kitchen, width: Width, beat: Int = good_beat) {
  press_to(edit kitchen, recipe(width).pressure)
  kitchen.pour()
  for is_tap in rhythm(width, beat) { play_tick(edit kitchen, is_tap) }
}

// Makes this dish, whatever was ordered, and leaves it on the griddle.
pub fn prepare(edit kitchen: Kitchen, dish: Dish, beat: Int) {
  wait(edit kitchen, 50)
  spiral(edit kitchen, dish.width, beat)
  kitchen.adjust(:lift_or_lower)
  while measures_in(kitchen).shade < dish.crispness.shade { wait(edit kitchen, 10) }
}

// Makes and serves this dish for the next order.
pub fn make(edit kitchen: Kitchen, dish: Dish, beat: Int = good_beat) -> Measures {
  kitchen.take_next_order()
  prepare(edit kitchen, dish, beat)
  kitchen.serve()
  kitchen.plates[kitchen.plates.size - 1].measures
}

// Always cooks for whoever has waited longest, and serves as soon as the browning is right. The
// flame is `wide` while a large or giant dosa is being spread. Any last plate is left on show.
pub fn work_the_rush(edit kitchen: Kitchen, usual: Flame, wide: Flame) {
  kitchen.set_flame(usual)
  while not kitchen.is_finished() {
    kitchen.take_next_order()
    dish = kitchen.order()?.dish else {
      kitchen.tick()
      continue
    }

    if dish.width is :large | :giant { kitchen.set_flame(wide) }
    spiral(edit kitchen, dish.width, beat: 8)
    kitchen.adjust(:lift_or_lower)
    kitchen.set_flame(usual)
    while measures_in(kitchen).shade < dish.crispness.shade { kitchen.tick() }

    kitchen.serve()
  }
}
