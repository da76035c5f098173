import ./ladle { Pressure }

test "a ladleful runs out into a round puddle, about 14 cm across" {
  dosa = Dosa.pour()
  expect dosa.cells.sum(cell => cell.wet) == 9000
  for spot in grid.spots {
    if grid.distance_squared(spot) <= 6 * 6 { expect 50 <= dosa.cells[spot].wet <= 70 }
    if grid.distance_squared(spot) >= 8 * 8 { expect dosa.cells[spot].wet == 0 }
  }
}

// Circles outward at 3 cm a turn, with no heat to hurry it.
fn Dosa.spiral(edit self, pressure: Pressure, reach: Int) {
  var ladle = Ladle.new(pressure)
  for centimeter in 0..reach + 3 {
    if centimeter < reach { ladle.adjust(:widen) }
    for _ in 0..48 {
      ladle.step()
      @spread(ladle)
    }

    @settle()
  }
}

fn Dosa.area(self) -> Int { @cells.count(cell => cell.depth() > 0) }

test "a spiral spreads the puddle into a sheet with no gaps" {
  var dosa = Dosa.pour()
  dosa.spiral(:steady, reach: 10)
  expect dosa.cells.sum(cell => cell.wet) == 9000
  for spot in grid.spots.filter(spot => grid.distance_squared(spot) <= 11 * 11) {
    expect 13 <= dosa.cells[spot].wet <= 21
  }
}

test "pressing harder makes a wider sheet" {
  level = each(0..3)
  var lighter = Dosa.pour(), harder = Dosa.pour()
  lighter.spiral(Pressure.all[level], reach: 18)
  harder.spiral(Pressure.all[level + 1], reach: 18)
  expect harder.area() > lighter.area() + 100
}

test "the rim holds batter back" {
  var dosa = Dosa.pour()
  for spot in grid.spots { dosa.push_outward(spot, dosa.cells[spot].wet) }
  rim = grid.spots.filter(spot => grid.distance_squared(spot) > 20 * 20)
  expect rim.sum(spot => dosa.cells[spot].wet) == 9000
}

fn puddle_cooked_for(seconds: Int) -> Dosa {
  var dosa = Dosa.pour()
  iron = List<Heat>.filled(grid.spot_count, 200 * heat.degree)
  for _ in 0..seconds * heat.ticks_per_second { dosa.cook(iron) }
  dosa
}

fn Dosa.is_torn(self) -> Bool { @cells.any(cell => cell.was_torn) }

test "wet batter never tears, however hard it's pressed" {
  var dosa = Dosa.pour()
  dosa.spiral(:hard, reach: 18)
  expect not dosa.is_torn()
}

test "half-set batter bears a gentle ladle, and tears under a heavy one" {
  pressure = each(Pressure.all)
  var dosa = puddle_cooked_for(5)
  dosa.spiral(pressure, reach: 8)
  expect dosa.is_torn() == (pressure is :firm | :hard)
}

test "a tear leaves a hole and scraps, and all of the batter" {
  var dosa = puddle_cooked_for(8)
  dosa.spiral(:hard, reach: 0)
  expect dosa.cells[grid.center] == Cell { was_torn: true }
  expect dosa.cells.sum(cell => cell.scraps) == 25 * dosa.cells.count(cell => cell.was_torn)
  expect dosa.cells.sum(cell => cell.wet + cell.set + cell.scraps) == 9000
}
