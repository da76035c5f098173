import random

fn Queue.wait(edit self, ticks: Int) {
  for _ in 0..ticks { @tick() }
}

test "if nobody is served, each customer comes on time and leaves after 40 seconds" {
  var queue = Queue.new()
  expect queue.line() == [0, 1] and queue.chosen == 0
  queue.wait(999)
  expect queue.line() == [0, 1, 2, 3, 4] and queue.chosen == 0
  queue.wait(1)
  expect queue.line() == [2, 3, 4, 5] and queue.chosen == 2
  queue.wait(1999)
  expect queue.line() == [9] and not queue.is_over()
  queue.wait(1)
  expect queue.is_over() and queue.chosen is none
}

test "the choice wraps round, and lasts while others come and go" {
  var queue = Queue.new()
  queue.wait(250)
  for wanted in [1, 2, 0, 1, 2] {
    queue.choose_next()
    expect queue.chosen == wanted
  }

  queue.wait(250)
  queue.choose_next()
  queue.wait(500)
  expect queue.line() == [2, 3, 4, 5] and queue.chosen == 3
}

test "a customer who has been poured for outstays everyone, with no patience left" {
  var queue = Queue.new()
  queue.keep_chosen()
  queue.wait(5000)
  expect queue.line() == [0] and queue.patience_left(0) == 0 and not queue.is_over()
  queue.serve_chosen()
  expect queue.is_over()
}

test "a customer who has been poured for keeps their place while others are chosen and served" {
  var queue = Queue.new()
  queue.keep_chosen()
  queue.choose_next()
  queue.wait(1000)
  expect queue.line() == [0, 2, 3, 4, 5] and queue.chosen == 0
  queue.choose_next()
  queue.keep_chosen()
  queue.serve_chosen()
  expect queue.line() == [0, 3, 4, 5] and queue.chosen == 0
}

// A plain line of people, each with their own countdown.
type Model {
  line: List<(Int, Int)> = [(0, 1000), (1, 1000)],
  chosen: Int? = 0,
  poured_for: Set<Int> = Set(),
  ticks: Int = 0,
  arrived: Int = 2,
}

fn Model.place_of_chosen(self) -> Int? { @line.find_where(((number, _)) => number == @chosen) }

fn Model.has_poured(self) -> Bool { @chosen is some(number) and @poured_for.has(number) }

fn Model.mend_choice(edit self) {
  if @place_of_chosen() is none { @chosen = @line.first().map(person => person.0) }
}

fn Model.tick(edit self) {
  @ticks += 1
  @line = @line
    .map(((number, left)) => (number, max(left - 1, 0)))
    .filter(((number, left)) => left > 0 or @poured_for.has(number))
  if @ticks % 250 == 0 and @arrived < 10 {
    @line.push((@arrived, 1000))
    @arrived += 1
  }

  @mend_choice()
}

test "the queue agrees with a plain line of people, and is never longer than five" (seed: u64) {
  compare_with_model(seed, can_pass_over: false, longest: 5)
}

test "it also agrees if someone who has been poured for can be passed over" (seed: u64) {
  compare_with_model(seed, can_pass_over: true, longest: 10)
}

fn compare_with_model(seed: u64, can_pass_over: Bool, longest: Size) {
  var rng = random.new(seed), queue = Queue.new(), model = Model {}
  while not queue.is_over() {
    match rng.below(5) {
      0 => if can_pass_over or not model.has_poured() {
        queue.choose_next()
        if model.place_of_chosen() is some(place) {
          model.chosen = model.line[(place + 1) % model.line.size].0
        }
      }
      1 => {
        queue.keep_chosen()
        if model.chosen is some(number) { model.poured_for.add(number) }
      }
      2 => {
        queue.serve_chosen()
        if model.has_poured() and model.place_of_chosen() is some(place) {
          _ = model.line.remove(place)
          model.mend_choice()
        }
      }
      // These often end on the very tick at which someone comes or goes, or the one before it.
      else => for _ in 0..[1, 124, 125, 249, 250][rng.below(5)] {
        queue.tick()
        model.tick()
      }
    }

    expect queue.line().map(customer => (Int(customer), Int(queue.patience_left(customer))))
      == model.line
    expect queue.chosen.map(customer => Int(customer)) == model.chosen
    expect queue.is_over() == (model.arrived == 10 and model.line.is_empty())
    expect queue.line().size <= longest
  }
}
