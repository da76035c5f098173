// The square grid that the round griddle lies on. Each spot is one centimeter across.

pub const radius = 21
pub const width = 2 * radius + 1
pub const spot_count = width * width

// A position on the grid, counted row by row from the top left.
pub type Spot = Int where 0 <= it < spot_count

pub const center: Spot = spot_count / 2

// Returns how far a spot is to the right of the center, and how far below it.
pub fn offset(spot: Spot) -> (Int, Int) { (spot % width - radius, spot / width - radius) }

pub fn distance_squared(spot: Spot) -> Int {
  (x, y) = offset(spot)
  x * x + y * y
}

// The extra half centimeter of radius keeps single spots from sticking out of the rim.
pub fn is_on_griddle(spot: Spot) -> Bool { distance_squared(spot) <= radius * (radius + 1) }

// Returns the spot at this offset from the center, or none if that's off the griddle.
pub fn spot_at(x: Int, y: Int) -> Spot? {
  claim if result is some(found) { is_on_griddle(found) and offset(found) == (x, y) }

  if not (-radius <= x <= radius and -radius <= y <= radius) { return none }
  spot = (y + radius) * width + x + radius
  if is_on_griddle(spot) { spot } else { none }
}

pub table Side | x: Int | y: Int {
  left         | -1     | 0
  right        | 1      | 0
  above        | 0      | -1
  below        | 0      | 1
}

pub fn neighbor(spot: Spot, side: Side) -> Spot? {
  claim if result is some(next) { is_on_griddle(next) and share_a_side(spot, next) }

  (x, y) = offset(spot)
  spot_at(x + side.x, y + side.y)
}

pub spec fn share_a_side(a: Spot, b: Spot) -> Bool {
  opaque
  (a % width - b % width).abs() + (a / width - b / width).abs() == 1
}

pub proof fn no_neighbor_is_missed(spot: Spot, next: Spot) {
  require share_a_side(spot, next), is_on_griddle(next)

  claim any side in Side.all { neighbor(spot, side) == next }
}

// Returns how much a step to this side adds to the squared distance from the center, or 0 if it
// leads inward. Batter that's shared out by these weights flows along a radius.
pub fn outwardness(spot: Spot, side: Side) -> Size {
  (x, y) = offset(spot)
  max(2 * (x * side.x + y * side.y) + 1, 0)
}

// Returns the neighbor that's farthest from the center, or the spot itself if it's at the rim.
pub fn next_outward(spot: Spot) -> Spot {
  farthest = Side.all.max_by(side => outwardness(spot, side)) else panic("there are no sides")
  neighbor(spot, farthest) else spot
}

// Every spot on the griddle, from the center outward.
pub const spots: List<Spot> = spots_from_center()

pub proof fn spots_are_the_griddle() {
  claim every spot: Spot { spots.has(spot) == is_on_griddle(spot) }
}

fn spots_from_center() -> List<Spot> {
  claim every spot: Spot { result.has(spot) == is_on_griddle(spot) }

  var found = List<Spot>()
  for spot in 0..spot_count {
    invariant every other: Spot { found.has(other) == (other < spot and is_on_griddle(other)) }

    if is_on_griddle(spot) { found.push(spot) }
  }

  found.sorted_by(spot => distance_squared(spot))
}
