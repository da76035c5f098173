import ./model
import ./shapes { drawn, golden, golden_where, is_within, tattered }

test "a disk is round and even, wherever it lies" {
  shift = each(0, 5)
  expect Measures.of(golden_where((x, y) => is_within(10, x - shift, y)))
    == Measures { piece_count: 1, diameter: 20, roundness: 100, evenness: 100, shade: 45 }
}

test "only the largest piece counts toward the size" {
  cells =
    golden_where((x, y) => is_within(10, x, y) or (is_within(14, x, y) and not is_within(12, x, y)))
  expect Measures.of(cells) is Measures { piece_count: 2, diameter: 20, roundness: 100, .. }
}

test "a square, a strip and a ring aren't round" {
  expect Measures.of(golden_where((x, y) => x.abs() < 10 and y.abs() < 10)).roundness <= 91
  expect Measures.of(golden_where((x, y) => x.abs() < 15 and y.abs() < 3)).roundness < 55
  expect Measures.of(
    golden_where((x, y) => is_within(14, x, y) and not is_within(8, x, y))
  ).roundness < 55
}

test "a raw half or a burnt half is noticed" {
  other = each(Cell { set: 10, wet: 20 }, Cell { set: 30, browning: 100 * batter.shade })
  measures = Measures.of(drawn((x, y) => {
    if not (0 <= x < 10 and 0 <= y < 10) { return Cell {} }
    if x < 5 { golden } else { other }
  }))

  expect measures.evenness == 80
  expect (measures.raw, measures.burnt, measures.shade)
    == if other.wet > 0 { (50, 0, 22) } else { (0, 50, 72) }
}

test "a dosa that's all scraps has no size" {
  cells =
    drawn((x, y) => if is_within(1, x, y) { Cell { scraps: 9, was_torn: true } } else { Cell {} })
  expect Measures.of(cells) == Measures { torn_spots: 5 }
}

test "what's torn off changes nothing but the count of pieces" {
  stray = each(Cell { wet: 60 }, Cell { set: 1 }, Cell { set: 30, browning: 100 * batter.shade })
  cells = drawn((x, y) => {
    if is_within(10, x, y) { return golden }
    if is_within(14, x, y) and not is_within(12, x, y) { stray } else { Cell {} }
  })

  expect Measures.of(cells)
    == Measures { piece_count: 2, diameter: 20, roundness: 100, evenness: 100, shade: 45 }
}

test "a tear counts wherever it is, even once batter has filled it" {
  filling = each(Cell {}, Cell { scraps: 9 }, Cell { wet: 10 }, golden)
  var cells = golden_where((x, y) => is_within(10, x, y))
  cells[grid.center + each(0, 15)] = Cell { ..filling, was_torn: true }
  expect Measures.of(cells).torn_spots == 1
}

test "of two equal pieces, the one that starts nearer the top is judged, and then the left one" {
  (right, down) = each((12, 0), (-12, 1))
  cells = drawn((x, y) => {
    if is_within(5, x, y) { return golden }
    if is_within(5, x - right, y - down) { Cell { wet: 20 } } else { Cell {} }
  })

  expect Measures.of(cells) is Measures { piece_count: 2, diameter: 10, shade: 45, raw: 0, .. }
}

test "tatters are measured as a slow model measures them" (seed: Int, cover: Percent) {
  for cells in [tattered(seed, cover), tattered(seed, 60)] {
    expect model.measures(cells).has(Measures.of(cells))
  }
}
