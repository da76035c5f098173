expect spot_at(0, 0) == center and spots[0] == center
expect spot_at(21, 0) is not none and spot_at(22, 0) is none and spot_at(16, 16) is none

test "a neighbor is one step away, and never wraps round to the far side" {
  side = each(Side.all)
  for spot in spots {
    (x, y) = offset(spot)
    if neighbor(spot, side) is some(next) { expect offset(next) == (x + side.x, y + side.y) }
  }
}

test "the griddle is a disk, 43 cm across" {
  for spot in 0..spot_count {
    expect is_on_griddle(spot) == (F64(spot % 43 - 21).hypot(F64(spot / 43 - 21)) < 21.5)
  }
}
