// A rush's queue on the screen: who's there, who's chosen, and what they pay.
import extra/tui { Color }
import /src/cook
import /src/kitchen { Kitchen }
import /src/orders { Dish, Order }
import /src/picture { Medium }
import ./plates { expect_review }
import ./player { Action, Player, golden_ticks, rush_ticks }
import ./shown

// Keeps the first customers by pouring for each as they come, and binning it.
fn Player.keep_customers(edit self, count: Size) {
  edit kitchen = @app.kitchen
  for customer in 0..count {
    if customer >= 2 { cook.wait(edit kitchen, 250) }
    while kitchen.customer() != customer { kitchen.choose_next() }
    kitchen.pour()
    kitchen.bin()
  }
}

// Returns the color of some text, on the first line that has `landmark`.
fn Player.color_of(edit self, text: Str, landmark: Str) -> Color {
  rows = @frame().runs()
  row = rows.first_where(runs => runs.any(run => run.text.contains(landmark)))
    else panic("{landmark} isn't shown")
  run = row.first_where(run => run.text.contains(text)) else panic("{text} isn't beside {landmark}")
  run.style.color
}

test "the queue is shown in order of arrival, and stands still whenever time does" {
  var player = Player.in_rush()
  player.medium = each(Medium.all)
  expect shown.queue(edit player) == ">1:40s 2:40s"
  player.wait(500)
  player.play([:pause, :high_flame, :choose_next])
  player.wait(1500)
  expect shown.queue(edit player) == ">1:20s 2:20s 3:30s 4:40s"
  player.play([:resume])
  for (size, ticks) in [((60, 20), 1500), ((80, 24), 499)] {
    player.resize(size)
    player.wait(ticks)
  }

  expect shown.queue(edit player) == ">1:0s 2:0s 3:10s 4:20s 5:30s"
  expect player.screen().contains("medium flame")
  player.wait(1)
  expect shown.queue(edit player) == ">3:10s 4:20s 5:30s 6:40s"
}

test "Tab moves the choice, the ring and the hint, but not the pressure, and not after the pour" {
  var player = Player.in_rush([:kal, :paper])
  small_ring = player.screen().count("'")
  expect player.screen().contains("This size wants light pressure.")
  player.play([:press_harder, :choose_next])
  screen = player.screen()
  expect shown.queue(edit player) == "1:40s >2:40s" and screen.count("'") > small_ring
  expect screen.contains("This size wants hard pressure.") and screen.contains(" steady")
  player.play([:choose_next])
  expect shown.queue(edit player) == ">1:40s 2:40s" and player.screen().count("'") == small_ring
  player.play([:choose_next, :pour, :choose_next])
  expect shown.queue(edit player) == "1:40s >2:40s" and player.screen().contains(" 15/37 cm")
}

test "with nobody there, there's no ring and no pouring, and time runs on" {
  var player = Player.in_rush()
  player.serve_puddles(2)
  player.wait(249)
  before = player.screen()
  expect before.contains("Nobody is waiting.") and before.count("'") == 0
  player.play([:pour, :choose_next])
  expect player.screen() == before
  player.wait(1)
  player.play([:pour])
  expect shown.queue(edit player) == ">3:40s" and player.screen().contains("Enter serve")
}

test "the score card shows the payment and the tip, and the queue waits while it's on show" {
  var player = Player.in_rush([:kal, :plain])
  player.play([:choose_next])
  player.spiral(:medium)
  player.play([:choose_next])
  player.wait(golden_ticks)
  player.play([:serve])
  expect_review(edit player, copy player.app.kitchen.plates[0].dosa, customer: 1)
  card = player.screen()
  expect card.contains("99 points") and card.contains("takings 75 rupees")
  expect card.contains("Payment  50 rupees") and card.contains("Tip      25 rupees")
  player.wait(2000)
  player.play([:go_on])
  expect shown.queue(edit player) == ">1:25s 3:35s"
  expect player.screen().contains("takings 75 rupees")
  expect cook.queue_in(player.app.kitchen).patience_left(0) == 632
}

test "the tip is a rupee for the last whole second, and nothing a tick later" {
  (delay, tip, caption) = each((607, "1 rupee", "50 + 1 tip"), (608, "0 rupees", "50 rupees"))
  var player = Player.in_rush([:plain])
  player.wait(delay)
  player.spiral(:medium)
  player.wait(golden_ticks)
  player.play([:serve])
  expect Set.of(shown.sidebar(edit player))
    .has_all(Set.of([Text("★★★  99 points"), "Payment  50 rupees", "Tip      {tip}"]))
  player.play([:go_on])
  player.wait(rush_ticks)
  expect shown.captions(edit player)[0][2] == caption
}

test "a customer's seconds have the color of their name, and under ten, that of an urgent cue" {
  var player = Player.in_rush([:plain])
  player.medium = :true_color
  names = player.app.kitchen.orders.map(order => order.name)
  player.wait(750)
  for name in names[..2] {
    expect player.color_of("10s", name) == player.color_of(name, name)
  }

  player.wait(1)
  player.play([:pour])
  urgent = player.color_of("Too light.", "Too light.")
  for name in names[..2] {
    expect player.color_of("9s", name) == urgent and player.color_of(name, name) != urgent
  }

  expect player.color_of("19s", names[2]) == player.color_of(names[2], names[2])
  expect shown.queue(edit player) == ">1:9s 2:9s 3:19s 4:29s 5:39s"
}

test "a queue of five fits 80 by 24 with any names, before and after the pour" {
  var player = Player.at_breakfast()
  order = Order { name: "Lakshmi", dish: each(Dish.all) }
  player.app.kitchen = Kitchen.rush_hour(List.filled(10, order))
  cook.wait(edit player.app.kitchen, 750)
  expect player.screen().contains("widen the spiral.") and not player.screen().contains("…")
  player.press_to(:hard)
  player.play([:pour])
  player.wait(100)
  expect not player.screen().contains("…")
  for action in [Action.serve, :go_on] {
    player.play([action])
    expect not player.screen().contains("…")
  }
}

test "a sixth customer makes the queue a line each, until someone is served" {
  var player = Player.in_rush()
  player.keep_customers(6)
  expect shown.queue(edit player, is_crowded: true) == "1:0s 2:0s 3:10s 4:20s 5:30s >6:40s"
  player.serve_puddles(1)
  expect shown.queue(edit player) == ">1:0s 2:0s 3:10s 4:20s 5:30s"
}

test "a queue of all ten fits 80 by 24, whoever is chosen, above whole gauges and a cue" {
  var player = Player.in_rush([:masala])
  player.medium = each(Medium.all)
  player.keep_customers(10)
  everyone = "1:0s 2:0s 3:0s 4:0s 5:0s 6:0s 7:10s 8:20s 9:30s 10:40s"
  for chosen in 1..=10 {
    player.play([:choose_next])
    line = shown.queue(edit player, is_crowded: true)
    expect line.replace(">", "") == everyone and line.contains(">{chosen}:")
    expect player.screen().contains("widen the spiral.") and not player.screen().contains("…")
  }

  // The two cues that it's tried with each take two lines.
  var for_first = copy player
  for_first.play([:choose_next, :pour])
  screen = for_first.screen()
  expect shown.queue(edit for_first, is_crowded: true) == ">{everyone}" and not screen.contains("…")
  for gauge in ["Pressure ███", "Drag ", " 15/32 cm", " 0/54"] { expect screen.contains(gauge) }
  expect shown.cue(edit for_first) == "Too light. This size wants firm pressure."

  player.press_to(:hard)
  player.play([:pour])
  player.wait(100)
  expect shown.queue(edit player, is_crowded: true).ends_with("6:0s 7:6s 8:16s 9:26s >10:36s")
  expect player.screen().contains("or lift.") and not player.screen().contains("…")
}

type Crowd = Int where 1 <= it <= 10
type Move = press_harder | pour_or_lift | bin
type Moves = List<Move> where it.size <= 6

test "however long the queue, and whoever is chosen, everyone's wish and seconds are shown" (
  dishes: [Dish; 10],
  count: Crowd,
  tabs: Crowd,
  moves: Moves,
  medium: Medium,
) {
  var player = Player.in_rush(), placed = cook.new_rush().orders
  for customer, dish in dishes { placed[customer].dish = dish }
  player.app.kitchen = Kitchen.rush_hour(placed)
  player.medium = medium
  player.keep_customers(count)
  for _ in 0..tabs { player.play([:choose_next]) }
  player.play(moves.map(move => match move {
    :press_harder => Action.press_harder
    :pour_or_lift => Action.pour
    :bin => Action.bin
  }))

  waiting = cook.queue_in(player.app.kitchen)
  entries = waiting.line().map(customer => {
    mark = if waiting.chosen == customer { ">" } else { "" }
    "{mark}{customer + 1}:{waiting.seconds_left(customer)}s"
  })

  expect shown.queue(edit player, is_crowded: entries.size > 5) == entries.join(" ")
  expect not player.screen().contains("…")
}
