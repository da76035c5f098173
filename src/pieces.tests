import ./measure { Percent }
import ./model
import ./shapes { drawn, golden, golden_where, is_within, tattered }

fn sizes(cells: [Cell]) -> List<Int> { all_pieces(cells).map(piece => Int(piece.size)).sorted() }

test "cells that meet at a corner are separate pieces" {
  expect sizes(golden_where((x, y) => x == y and x.abs() <= 1)) == [1, 1, 1]
}

test "a tear all the way round frees the middle, and one bridge holds it on" {
  expect sizes(golden_where((x, y) => max(x.abs(), y.abs()) is 0 | 2)) == [1, 16]
  expect sizes(golden_where((x, y) => max(x.abs(), y.abs()) is 0 | 2 or (x, y) == (1, 0))) == [18]
}

test "scraps aren't a piece" {
  cells = drawn((x, y) => Cell { scraps: if is_within(5, x, y) { 20 } else { 0 } })
  expect largest(all_pieces(cells)).is_empty()
}

test "wet batter or a healed scar holds two cells together, and scraps or a hole don't" {
  (between, expected) = each(
    (Cell { wet: 1 }, 3),
    (Cell { set: 1, was_torn: true }, 3),
    (Cell { scraps: 30 }, 1),
    (Cell { was_torn: true }, 1),
  )

  var cells = golden_where((x, y) => x.abs() == 1 and y == 0)
  cells[grid.center] = between
  expect largest(all_pieces(cells)).size == expected
}

test "a piece can reach the rim, and doesn't wrap round to the far side" {
  expect sizes(golden_where((x, y) => grid.spot_at(x, y) is not none)) == [grid.spots.size]
  expect sizes(golden_where((x, y) => x.abs() == 21 and y.abs() <= 4)) == [9, 9]
}

fn expect_same_as_model(cells: [Cell]) {
  (found, expected) = (all_pieces(cells), model.pieces(cells))
  expect found.map(piece => piece.map(spot => Int(spot)).sorted()).sorted() == expected
  expect largest(found).size == (expected.map(piece => piece.size).max() else 0)
}

test "the pieces of a small patch match a slow model's" (rows: [u8; 8]) {
  expect_same_as_model(
    golden_where((x, y) => 0 <= x < 8 and 0 <= y < 8 and ((rows[y] >> x) & 1) == 1)
  )
}

test "the pieces of a whole griddle of tatters match a slow model's" (seed: Int, cover: Percent) {
  expect_same_as_model(tattered(seed, cover))
  expect_same_as_model(tattered(seed, 60))
}
