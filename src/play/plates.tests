// A plate on show, with its picture, its score card and the customer's remark.
import /src/cook
import /src/dosa { Dosa }
import /src/kitchen { Kitchen }
import /src/measure { Measures }
import /src/orders { Customer, Dish }
import /src/picture { Medium }
import /src/tiles
import /src/verdict { Fault }
import ./player { Action, Player }
import ./shown

// Judges a dosa against an order afresh, without looking at the plates.
pub fn points_for(player: Player, made: Dosa, customer: Customer) -> Int {
  verdict.points(player.app.kitchen.orders[customer].dish, Measures.of(made.cells))
}

pub table star_row(points: Int) -> Str {
  90..=100 => "★★★"
  70..=89  => "★★☆"
  40..=69  => "★☆☆"
  else     => "☆☆☆"
}

// Checks that this dosa is on show, and is judged against this order.
pub fn expect_review(edit player: Player, made: Dosa, customer: Customer) {
  for medium in Medium.all {
    player.medium = medium
    expect shown.places_of(edit player, made, tiles.picture_size).size == 1
  }

  screen = player.screen()
  (order, points) = (player.app.kitchen.orders[customer], points_for(player, made, customer))
  measures = Measures.of(made.cells)
  expect screen.contains("{order.dish.title} for {order.name}")
  expect screen.contains("{star_row(points)}  {points} points")
  for (reading, faults) in score_card(order.dish, measures) {
    cost = faults.sum(fault => fault.cost(order.dish, measures))
    ending = if cost > 0 { " -{cost}" } else { reading }
    expect screen.lines().any(line => line.contains(reading) and line.ends_with(ending))
  }

  worst = verdict.worst_fault(order.dish, measures)
  expect screen.contains(order.dish.crispness.praise) == (points >= 90)
  for fault in Fault.all {
    expect screen.contains(fault.advice) == (worst == fault)
    expect screen.contains(fault.complaint) == (worst == fault and points < 90)
  }
}

// Returns how each line should start, and the faults whose cost it should end with.
fn score_card(dish: Dish, measures: Measures) -> List<(Text, List<Fault>)> {
  pieces = measures.piece_count.with_noun("piece", "pieces")
  tears = if measures.torn_spots == 0 { "none" } else { "{measures.torn_spots} cm², {pieces}" }
  [
    ("Size     {measures.diameter} cm", [:small, :large]),
    ("Round    {measures.roundness}%", [:lopsided]),
    ("Even     {measures.evenness}%", [:lumpy]),
    ("Browning {measures.shade}, wanted {dish.crispness.shade}", [:pale, :dark]),
    ("Raw      {measures.raw}%", [:raw]),
    ("Burnt    {measures.burnt}%", [:burnt]),
    ("Tears    {tears}", [:torn]),
  ]
}

// Serves a spiral 120 ticks after the lift, for an order of this dish.
fn serve_spiral(dish: Dish, beat: Int) -> Player {
  var player = Player.in_rush([dish])
  player.spiral(dish.width, beat)
  player.wait(120)
  player.play([:serve])
  player
}

fn has_line(edit player: Player, reading: Str, cost: Str) -> Bool {
  shown.sidebar(edit player).any(line => line.starts_with(reading) and line.ends_with(cost))
}

test "a good dosa is shown with its browning, its stars and some praise" {
  var player = Player.at_breakfast()
  player.spiral(:medium, cook.good_beat)
  while not player.screen().contains("It's ready.") { player.wait(10) }
  player.play([:serve])
  screen = player.screen()
  expect screen.contains("★★★") and screen.contains("Tears    none")
  expect screen.contains(cook.order(player.app.kitchen).dish.crispness.praise)
  expect screen.count("=") + screen.count("+") + screen.count("*") > 200
}

test "README.md's first dosa gets three stars, whichever medium dish is ordered" {
  var player = Player.at_breakfast(), placed = copy player.app.kitchen.orders
  placed[0].dish = each(Dish.home, :plain, :mysore)
  player.app.kitchen = Kitchen.breakfast(placed)
  player.spiral(:medium, beat: each(7, 8, 10))
  while not player.screen().contains("It's ready. Serve it!") { player.wait(5) }

  // A person takes a moment to react.
  player.wait(10)
  player.play([:serve])
  expect player.screen().contains("★★★")
}

test "a puddle is sent back, with what each fault cost" {
  var player = Player.at_breakfast()
  player.play([:pour, :serve])
  screen = player.screen()
  expect screen.contains("☆☆☆  0 points") and screen.contains("This bit is still batter.")
  expect has_line(edit player, "Raw      100%", "-196")
}

test "each dosa is shown as it was made, with its own order and score card" {
  var player = Player.at_breakfast()
  for customer in 0..6 {
    made = player.cook_and_serve()
    expect_review(edit player, made, customer)
    player.play([:go_on])
  }

  // The plates have to differ, or the wrong one would pass.
  plates = player.app.kitchen.plates
  expect Set.of(plates.map(plate => plate.measures)).size == 6
  expect Set.of(plates.map(plate => plate.stars())).size == 4
  expect plates.any(plate => plate.measures.torn_spots > 0)
}

test "a good dosa of the wrong kind is judged against what was ordered" {
  var player = Player.at_breakfast()
  _ = cook.make(edit player.app.kitchen, :paper)
  made = copy player.app.kitchen.plates[0].dosa
  expect_review(edit player, made, customer: 0)
  expect player.screen().contains("It's hanging off my plate!")
}

test "the order beside the griddle is the one that the dosa will be judged against" {
  var player = Player.at_breakfast()
  for customer, order in copy player.app.kitchen.orders {
    (width, crispness) = (order.dish.width, order.dish.crispness)
    waiting = player.screen()
    player.play([:pour])
    cooking = player.screen()
    for screen in [waiting, cooking] {
      expect screen.contains("order {customer + 1} of 6")
      expect screen.contains("{order.dish.title} for {order.name}")
      expect screen.contains("{width.name} ({width.centimeters} cm) and {crispness.name}")
    }

    expect waiting.contains("This size wants {width.pressure.name} pressure.")
    expect cooking.contains(" 15/{width.centimeters} cm")
      and cooking.contains(" 0/{crispness.shade}")
    player.play([:serve, :go_on])
    expect player.app.kitchen.plates[customer].order == order
  }
}

test "the title bar adds up the stars and the points, once for each plate" {
  var player = Player.at_breakfast(), stars = 0, score = 0
  for customer in 0..6 {
    made = player.cook_and_serve()
    points = points_for(player, made, customer)
    stars += star_row(points).count("★")
    score += points
    for action in [Action.serve, :go_on] {
      player.play([action])
      expect player.screen().lines()[0].ends_with("★ {stars} of 18  score {score}")
    }
  }
}

test "a dosa with one small tear doesn't look whole in symbols, close up or on the table" {
  var player = Player.at_breakfast()
  expect cook.make(edit player.app.kitchen, :paper, beat: 9).torn_spots == 1
  is_at_table = each(false, true)
  if is_at_table {
    player.play([:go_on])
    player.serve_puddles(5)
  }

  (columns, rows) = if is_at_table { shown.table_picture_size } else { tiles.picture_size }
  made = copy player.app.kitchen.plates[0].dosa
  (left, top) = shown.places_of(edit player, made, (columns, rows))[0]
  lines = tiles.of_frame(player.frame())[top..][..rows]
  expect lines
    .map(row => tiles.words(row[left..][..columns]))
    .any(row => row.contains("x") or row.contains(","))
}

test "a dosa with 13 cm² of tears gets two stars and a complaint" {
  var player = serve_spiral(:family, beat: 10)
  review = player.screen()
  expect review.contains("Size     37 cm") and has_line(edit player, "Tears    13 cm²", " -11")
  expect review.contains("★★☆  89 points") and review.contains("The chutney's falling through!")
}

test "a dosa with a nick still gets three stars and praise" {
  var player = serve_spiral(:family, beat: 9)
  review = player.screen()
  expect has_line(edit player, "Tears    1 cm²", " -1") and review.contains("★★★  99 points")
  expect review.contains("Now that's one good spiral.")
}

test "a dosa that even taps tore apart is blamed for its tears, and not for its shape" {
  var player = serve_spiral(:masala, beat: 20)
  review = player.screen()
  expect review.contains("Size     26 cm") and review.contains("☆☆☆  0 points")
  expect has_line(edit player, "Round    58%", " -80")
  expect has_line(edit player, "Tears    123 cm²", " -62")
  expect review.contains("The chutney's falling through!")
  expect review.contains("Ease off or lift when it drags.")
}
