import ./shapes { drawn, golden_where, is_within }

fn sizes(cells: [Cell]) -> List<Int> { all_pieces(cells).map(piece => Int(piece.size)).sorted() }

test "cells that meet at a corner are separate pieces" {
  expect sizes(golden_where((x, y) => x == y and x.abs() <= 1)) == [1, 1, 1]
}

test "a tear all the way round frees the middle, and one bridge holds it on" {
  expect sizes(golden_where((x, y) => max(x.abs(), y.abs()) is 0 | 2)) == [1, 16]
  expect sizes(golden_where((x, y) => max(x.abs(), y.abs()) is 0 | 2 or (x, y) == (1, 0))) == [18]
}

test "scraps aren't a piece" {
  cells = drawn((x, y) => Cell { scraps: if is_within(5, x, y) { 20 } else { 0 } })
  expect largest(all_pieces(cells)).is_empty()
}

// The model gives each point a label, and lowers it to a neighbor's until nothing changes.
fn model_sizes(points: [(Int, Int)]) -> List<Int> {
  var labels = List.filled_by(points.size, index => Int(index)), has_changed = true
  while has_changed {
    has_changed = false
    for i, a in points {
      for j, b in points {
        if (a.0 - b.0).abs() + (a.1 - b.1).abs() == 1 and labels[j] < labels[i] {
          labels[i] = labels[j]
          has_changed = true
        }
      }
    }
  }

  Set.of(labels).map(label => Int(labels.count(other => other == label))).sorted()
}

test "the pieces match a slow model's" (rows: [u8; 8]) {
  var points = List<(Int, Int)>()
  for y, row in rows {
    for x in 0..8 {
      if ((row >> x) & 1) == 1 { points.push((x, y)) }
    }
  }

  cells = golden_where((x, y) => points.has((x, y)))
  expected = model_sizes(points)
  expect sizes(cells) == expected
  expect largest(all_pieces(cells)).size == (expected.last() else 0)
}
