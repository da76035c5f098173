fn after_cooking(depth: Units, degrees: Int, seconds: Int) -> Cell {
  var cell = Cell { wet: depth }
  for _ in 0..seconds * heat.ticks_per_second { cell = cell.cooked(degrees * degree) }
  cell
}

test "batter sets from the bottom up, and faster on hotter iron" {
  expect after_cooking(30, 220, 4) is Cell { set: 15, wet: 15, .. }
  expect after_cooking(30, 160, 4) is Cell { set: 7, wet: 23, .. }
  expect after_cooking(30, 220, 9) is Cell { set: 30, wet: 0, .. }
}

test "thin batter browns faster than thick, and hot faster than cool" {
  expect after_cooking(10, 180, 10).browning > after_cooking(11, 180, 10).browning
  expect after_cooking(10, 180, 10).browning > after_cooking(10, 179, 10).browning
}

test "forgotten batter ends up black, and bare iron never browns" {
  expect after_cooking(60, 230, 3600).browning == black
  expect after_cooking(0, 230, 60) == Cell {}
}
