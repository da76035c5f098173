import ./dosa { Dosa }

fn Griddle.cook_puddle(edit self, seconds: Int) -> Dosa {
  var puddle = Dosa.pour()
  for _ in 0..seconds * ticks_per_second {
    puddle.cook(@iron)
    @tick_under(puddle.cells)
  }

  puddle
}

fn Griddle.degrees_lost(self, x: Int) -> Int {
  spot = grid.spot_at(x, 0) else panic("that's off the griddle")
  (@flame.heat_at(spot) - @iron[spot]) / degree
}

test "a dosa leaves a cool patch of its own size, which fades" {
  var griddle = Griddle.new()
  _ = griddle.cook_puddle(15)
  expect griddle.degrees_lost(0) > 50 and griddle.degrees_lost(14) < 3

  for _ in 0..5 * ticks_per_second { griddle.tick_bare() }
  expect 30 < griddle.degrees_lost(0) < 50

  for _ in 0..55 * ticks_per_second { griddle.tick_bare() }
  expect griddle.degrees_lost(0) < 3
}

test "the next dosa sets and browns more slowly on the cool patch" {
  var griddle = Griddle.new()
  first = griddle.cook_puddle(8)
  second = griddle.cook_puddle(8)
  for spot in grid.spots.filter(spot => grid.distance_squared(spot) <= 36) {
    expect second.cells[spot].set < first.cells[spot].set
    expect second.cells[spot].browning < first.cells[spot].browning
  }
}

test "wet batter draws the most heat, and loose scraps draw none" {
  expect heat_under(Cell { wet: 9 }) < heat_under(Cell { set: 9 }) < heat_under(Cell {})
  expect heat_under(Cell { scraps: 9 }) == heat_under(Cell {})
}

fn heat_under(cell: Cell) -> Heat {
  var griddle = Griddle.new()
  griddle.tick_under(List.filled(grid.spot_count, cell))
  griddle.iron[grid.center]
}

fn Griddle.burn(edit self, flame: Flame, ticks: Int) {
  @set_flame(flame)
  for _ in 0..ticks { @tick_bare() }
}

test "the iron follows a new flame at the pace at which it recovers" {
  (flame, ticks, least, most) =
    each((Flame.high, 1, 230, 231), (Flame.high, 300, 304, 307), (Flame.low, 300, 197, 199))
  var griddle = Griddle.new()
  griddle.burn(flame, ticks)
  expect least * degree < griddle.iron[grid.center] < most * degree
}

test "on a flame that has stayed on medium, the picture goes by the iron's own heat" {
  var griddle = Griddle.new()
  _ = griddle.cook_puddle(15)
  for spot in grid.spots { expect griddle.heat_on_medium(spot) == griddle.iron[spot] }
}

test "the middle settles near each flame's heat, and the rim stays as much cooler" {
  (flame, degrees) = each((Flame.low, 180), (Flame.medium, 230), (Flame.high, 350))
  var griddle = Griddle.new()
  griddle.burn(flame, 120 * ticks_per_second)
  (middle, rim) = (griddle.iron[grid.center], griddle.iron[grid.center + grid.radius])
  expect (middle - degrees * degree).abs() < degree
  expect 19 * degree < middle - rim < 22 * degree
}
