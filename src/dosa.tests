test "a ladleful runs out into a round puddle, about 14 cm across" {
  dosa = Dosa.pour()
  expect dosa.cells.sum(cell => cell.wet) == 9000
  for spot in grid.spots {
    if grid.distance_squared(spot) <= 6 * 6 { expect 50 <= dosa.cells[spot].wet <= 70 }
    if grid.distance_squared(spot) >= 8 * 8 { expect dosa.cells[spot].wet == 0 }
  }
}
