// A plain dosa is 28 cm across and golden.
const flawless = Measures { piece_count: 1, diameter: 28, roundness: 99, evenness: 96, shade: 54 }

test "a dosa that's just as ordered gets full points, and only for that order" {
  dish = each(Dish.all)
  expect (points(dish, flawless) == 100) == (dish == :plain)
  expect (stars(points(dish, flawless)) == 3) == (dish == :plain)
  expect (worst_fault(dish, flawless) is none) == (dish == :plain)
}

test "each fault is named, and costs points" {
  (dosa, fault, expected) = each(
    (Measures { ..flawless, diameter: 25 }, Fault.small, 86),
    (Measures { ..flawless, diameter: 30 }, Fault.large, 93),
    (Measures { ..flawless, roundness: 90 }, Fault.lopsided, 84),
    (Measures { ..flawless, evenness: 80 }, Fault.lumpy, 86),
    (Measures { ..flawless, torn_spots: 1 }, Fault.torn, 99),
    (Measures { ..flawless, shade: 49 }, Fault.pale, 98),
    (Measures { ..flawless, shade: 70 }, Fault.dark, 76),
    (Measures { ..flawless, raw: 100 }, Fault.raw, 0),
    (Measures { ..flawless, burnt: 30 }, Fault.burnt, 80),
  )

  expect worst_fault(:plain, dosa) == fault and points(:plain, dosa) == expected
}

test "a nick costs half a point for each cm², and from 5 cm² on, tears cost at least 11" {
  (torn_spots, expected) = each((0, 100), (4, 98), (5, 89), (22, 89), (23, 88))
  expect points(:plain, Measures { ..flawless, torn_spots }) == expected
}

test "faults add up, and the customer names the worst" {
  dosa = Measures { ..flawless, diameter: 26, torn_spots: 40 }
  expect worst_fault(:plain, dosa) == :torn and points(:plain, dosa) == 73
}

test "a poor shape is put down to tears from 5 cm² on, and no other fault is" {
  ragged = Measures { ..flawless, roundness: 84, torn_spots: 5 }
  expect worst_fault(:plain, ragged) == :torn
  expect worst_fault(:plain, Measures { ..ragged, torn_spots: 4 }) == :lopsided
  expect worst_fault(:plain, Measures { ..ragged, raw: 50 }) == :raw

  // Each of these costs 28, as the shape does, and a tie goes to the earlier fault.
  expect worst_fault(:plain, Measures { ..ragged, diameter: 23 }) == :small
  expect worst_fault(:plain, Measures { ..ragged, raw: 16 }) == :torn
}

expect [39, 40, 69, 70, 89, 90].map(score => stars(score)) == [0, 1, 1, 2, 2, 3]
