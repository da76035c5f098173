// How a customer judges a dosa. It starts at 100 points, and each fault takes some off.
import ./measure { Measures, Percent }
import ./orders { Dish }

pub table Fault | complaint: Str                   | advice: Str {
  small         | "Where's the rest of it?"        | "Widen slowly, and press enough."
  large         | "It's hanging off my plate!"     | "Press more lightly."
  lopsided      | "Is this a map of somewhere?"    | "Widen at an even beat."
  lumpy         | "It's thick as an idli here."    | "Widen slowly, right to the edge."
  torn          | "The chutney's falling through!" | "Ease off or lift when it drags."
  pale          | "It's a little pale for me."     | "Leave it on for longer."
  dark          | "That's crisper than I wanted."  | "Serve it sooner."
  raw           | "This bit is still batter."      | "Thick batter needs time to set."
  burnt         | "I didn't order charcoal."       | "Thin batter burns fast."
}

// Returns the points that this fault costs, which is 0 if the dosa doesn't have it.
pub fn Fault.cost(self, dish: Dish, dosa: Measures) -> Int {
  match self {
    :small => 7 * excess(dish.width.centimeters - dosa.diameter, allowed: 1)
    :large => 7 * excess(dosa.diameter - dish.width.centimeters, allowed: 1)
    :lopsided => 2 * excess(100 - dosa.roundness, allowed: 2)
    :lumpy => excess(100 - dosa.evenness, allowed: 6)
    :torn => max(dosa.torn_spots.ceil_div(2), if is_badly_torn(dosa) { 11 } else { 0 })
    :pale => 2 * excess(dish.crispness.shade - dosa.shade, allowed: shade_leeway)
    :dark => 2 * excess(dosa.shade - dish.crispness.shade, allowed: shade_leeway)
    :raw => 2 * excess(dosa.raw, allowed: 2)
    // The lacy edge of a crisp dosa is expected to catch.
    :burnt => excess(dosa.burnt, allowed: 10)
  }
}

// How far from the ordered shade a dosa can be at no cost.
pub const shade_leeway = 4

// Anything less is only a nick.
fn is_badly_torn(dosa: Measures) -> Bool { dosa.torn_spots >= 5 }

fn excess(amount: Int, allowed: Int) -> Int { max(amount - allowed, 0) }

pub fn points(dish: Dish, dosa: Measures) -> Percent {
  max(100 - Fault.all.sum(fault => fault.cost(dish, dosa)), 0)
}

// Returns the fault that the customer remarks on, and that the advice is about.
pub fn worst_fault(dish: Dish, dosa: Measures) -> Fault? {
  // A torn dosa is never blamed for its shape.
  claim if dosa.torn_spots >= 5 { result != :lopsided }

  // Only a flawless dosa escapes blame, and none is blamed for a fault that it doesn't have.
  claim (result is none) == every fault in Fault.all { fault.cost(dish, dosa) == 0 }
  claim if result is some(blamed) { blamed.cost(dish, dosa) > 0 }

  // It's the costliest fault, or else the tears that spoiled the shape.
  claim if result is some(blamed) {
    is_costliest(blamed, dish, dosa)
      or (blamed == :torn and dosa.torn_spots >= 5 and is_costliest(:lopsided, dish, dosa))
  }

  worst = try Fault.all.max_by(fault => fault.cost(dish, dosa))
  if worst == :lopsided and is_badly_torn(dosa) { return :torn }
  if worst.cost(dish, dosa) > 0 { worst } else { none }
}

spec fn is_costliest(fault: Fault, dish: Dish, dosa: Measures) -> Bool {
  every other in Fault.all { other.cost(dish, dosa) <= fault.cost(dish, dosa) }
}

pub const max_stars = 3

pub table stars(score: Percent) -> Size {
  90..=100 => 3
  70..=89  => 2
  40..=69  => 1
  else     => 0
}

pub proof fn a_bad_dosa_never_gets_three_stars(dish: Dish, dosa: Measures) {
  claim if stars(points(dish, dosa)) == 3 {
    (dosa.diameter - dish.width.centimeters).abs() <= 2
      and (dosa.shade - dish.crispness.shade).abs() < 10
      and dosa.roundness > 90
      and dosa.raw < 10
      and dosa.torn_spots < 5
  }
}

// Tests show that a dosa is no wider than this unless the ladle's circle has been widened.
pub proof fn a_puddle_never_fills_an_order(dish: Dish, dosa: Measures) {
  claim if dosa.diameter <= 16 { stars(points(dish, dosa)) <= 1 }
}
