test "a breakfast has every size, more than one crispness and no repeats" (seed: u64) {
  var rng = random.new(seed)
  orders = breakfast(edit rng)
  expect Set.of(orders.map(order => order.dish.width)).size == 4
  expect Set.of(orders.map(order => order.dish.crispness)).size >= 2
  expect Set.of(orders.map(order => order.dish)).size == 6
  expect Set.of(orders.map(order => order.name)).size == 6
}

test "one breakfast differs from the next" {
  var rng = random.new(1)
  first = breakfast(edit rng)
  expect breakfast(edit rng) != first
}

test "the sizes always come in the same order" (seed: u64) {
  var rng = random.new(seed)
  expect breakfast(edit rng).map(order => order.dish.width)
    == [:medium, :small, :large, :medium, :large, :giant]
}

test "over many breakfasts, every dish and every customer comes" {
  var rng = random.new(1), orders = List<Order>()
  for _ in 0..30 { orders.append(breakfast(edit rng)) }
  expect Set.of(orders.map(order => order.dish)) == Set.of(Dish.all)
  expect Set.of(orders.map(order => order.name)) == Set.of(customer_names)
}

test "in a rush, ten different customers order the ten dishes" (seed: u64) {
  var rng = random.new(seed)
  orders = rush_hour(edit rng)
  expect orders.size == 10
  expect Set.of(orders.map(order => order.dish)).size == 10
  expect Set.of(orders.map(order => order.name)).size == 10
}

test "over many rushes, every dish and every customer comes first" {
  var rng = random.new(1), firsts = List<Order>()
  for _ in 0..100 { firsts.push(rush_hour(edit rng)[0]) }
  expect Set.of(firsts.map(order => order.dish)) == Set.of(Dish.all)
  expect Set.of(firsts.map(order => order.name)) == Set.of(customer_names)
}
