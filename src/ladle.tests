fn Ladle.run(edit self, steps: Int) {
  for _ in 0..steps { @step() }
}

test "it circles by itself, a centimeter wider for each press" {
  var ladle = Ladle.new()
  for _ in 0..2 { ladle.adjust(:widen) }
  for (x, y) in [(0, 2), (-2, 0), (0, -2), (2, 0)] {
    ladle.run(steps_per_turn / 4)
    lowest = ladle.contacts().filter(contact => contact.clearance == Pressure.light.gap)
    expect lowest.map(contact => grid.offset(contact.spot)) == [(x, y)]
  }
}

test "a burst of presses doesn't send it to the rim" {
  var ladle = Ladle.new()
  for _ in 0..30 { ladle.adjust(:widen) }
  ladle.run(1000)
  expect ladle.reach_cm() == 3.0
}

test "the pressure stops at each end" {
  var ladle = Ladle.new()
  ladle.adjust(:ease_off)
  expect ladle.pressure == :light
  for _ in 0..9 { ladle.adjust(:press_harder) }
  expect ladle.pressure == :hard
  ladle.adjust(:ease_off)
  expect ladle.pressure == :firm
}

test "it touches the griddle unless it's lifted" (moves: List<(Adjustment, u8)>) {
  var ladle = Ladle.new()
  for (adjustment, steps) in moves {
    ladle.adjust(adjustment)
    ladle.run(steps)
    expect ladle.contacts().is_empty() == ladle.is_lifted
  }
}
