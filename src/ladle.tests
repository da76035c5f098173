fn Ladle.run(edit self, steps: Int) {
  for _ in 0..steps { @step() }
}

test "it circles by itself, a centimeter wider for each press" {
  var ladle = Ladle.new()
  for _ in 0..2 { ladle.adjust(:widen) }
  for (x, y) in [(0, 2), (-2, 0), (0, -2), (2, 0)] {
    ladle.run(steps_per_turn / 4)
    lowest = ladle.contacts().filter(contact => contact.clearance == Pressure.light.gap)
    expect lowest.map(contact => grid.offset(contact.spot)) == [(x, y)]
  }
}

test "a burst of presses doesn't send it to the rim" {
  var ladle = Ladle.new()
  for _ in 0..30 { ladle.adjust(:widen) }
  ladle.run(1000)
  expect ladle.reach_cm() == 3.0
}

test "the pressure stops at each end" {
  var ladle = Ladle.new()
  ladle.adjust(:ease_off)
  expect ladle.pressure == :light
  for _ in 0..9 { ladle.adjust(:press_harder) }
  expect ladle.pressure == :hard
  ladle.adjust(:ease_off)
  expect ladle.pressure == :firm
}

test "it touches the griddle unless it's lifted" (moves: List<(Adjustment, u8)>) {
  var ladle = Ladle.new()
  for (adjustment, steps) in moves {
    ladle.adjust(adjustment)
    ladle.run(steps)
    expect ladle.contacts().is_empty() == ladle.is_lifted
  }
}

test "the bowl is lowest in its middle, and rises to its edge" {
  (pressure, heights) = each(
    (Pressure.light, [18, 21, 33, 52]),
    (Pressure.steady, [13, 15, 23, 37]),
    (Pressure.firm, [10, 12, 18, 28]),
    (Pressure.hard, [7, 8, 12, 20]),
  )

  rightward = Ladle { pressure }.contacts().filter(contact => 0 <= contact.spot - grid.center <= 21)
  expect rightward.map(contact => Int(contact.clearance)) == heights
  expect rightward.all(contact => contact.safe_depth == contact.clearance + 3)
}

test "wherever it is, it presses the spots within 3.2 cm of its middle, from the inside out" {
  for reach in 0..=max_reach by 9 {
    for angle in 0..steps_per_turn by 5 {
      (radians, centimeters) = ((2.5 * F64(angle)).to_radians(), F64(reach) / 16.0)
      (middle_x, middle_y) = (centimeters * radians.cos(), centimeters * radians.sin())
      pressed = Ladle { angle, reach }.contacts().map(contact => contact.spot)
      expect pressed == grid.spots.filter(spot => {
        (F64(spot % 43 - 21) - middle_x).hypot(F64(spot / 43 - 21) - middle_y) <= 3.2
      })

      expect pressed.map(spot => grid.distance_squared(spot)).is_sorted()
    }
  }
}
