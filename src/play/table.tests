// The table at the end of a game, a closer look at a plate, and starting the next game.
import /src/cook
import /src/dosa { Dosa }
import /src/griddle { Griddle }
import /src/picture { Medium }
import /src/tiles
import ./plates { expect_review, points_for, star_row }
import ./player { Player, golden_ticks, rush_ticks }
import ./shown

// Returns the six dosas, and leaves the table on the screen.
fn Player.serve_breakfast(edit self) -> List<Dosa> {
  var made = List<Dosa>()
  for _ in 0..6 {
    made.push(@cook_and_serve())
    @play([:go_on])
  }

  made
}

test "with the sixth plate on show, the title bar says that breakfast is served" {
  var player = Player.at_breakfast()
  player.serve_puddles(5)
  player.play([:pour])
  expect player.screen().lines()[0].contains("order 6 of 6")
  player.play([:serve])
  expect player.screen().lines()[0].contains("breakfast is served")
}

test "after breakfast, every plate is on the table and can be looked at again" {
  var player = Player.at_breakfast()
  player.serve_puddles(6)
  orders = player.app.kitchen.orders
  for order in orders { expect player.screen().contains(order.dish.title) }
  player.play([:select_previous, :select_previous, :select_next, :look_closer])
  expect player.screen().contains("{orders[5].dish.title} for {orders[5].name}")
  player.play([:go_back, :start_breakfast])
  expect player.screen().contains("order 1 of 6") and player.app.kitchen.orders != orders
}

test "the table has each dosa once, in order, above its own name and score" {
  var player = Player.at_breakfast()
  breakfast = player.serve_breakfast()
  (columns, rows) = shown.table_picture_size
  for medium in Medium.all {
    player.medium = medium
    screen = tiles.of_frame(player.frame())
    var corners = List<(Int, Int)>()
    for customer, made in breakfast {
      places = shown.places_of(edit player, made, (columns, rows))
      expect places.size == 1
      (column, row) = places[0]
      corners.push((row, column))
      below = screen[row + rows..].map(line => tiles.words(line[column..][..columns]))
      points = points_for(player, made, customer)
      expect below[0] == player.app.kitchen.orders[customer].dish.title
      expect below[1] == "{star_row(points)} {points}"
    }

    expect corners.is_sorted()
  }
}

test "a closer look is at the dosa that's highlighted on the table" {
  var player = Player.at_breakfast()
  breakfast = player.serve_breakfast()
  for customer, made in breakfast {
    expect tiles.highlighted(player.frame()) == player.app.kitchen.orders[customer].dish.title
    player.play([:look_closer])
    expect_review(edit player, made, customer)
    player.play([:go_back, :select_next])
  }
}

test "a rush in which nothing is pressed ends by itself, with ten empty leaves" {
  var player = Player.in_rush()
  player.medium = each(Medium.all)
  player.wait(rush_ticks - 1)
  expect shown.queue(edit player) == ">10:0s"
  player.wait(1)
  screen = player.screen()
  expect screen.contains("takings 0 rupees  best 0 rupees") and not screen.contains("…")
  expect shown.captions(edit player).all(caption => caption[1] == "left")
  player.play([:look_closer])
  expect player.screen() == screen
  player.play([:start_breakfast])
  expect player.screen().contains("order 1 of 6") and not player.screen().contains("rupee")
}

test "a rush's table is in order of arrival, and each dosa can be looked at again" {
  var player = Player.in_rush([:kal, :plain])
  player.play([:choose_next])
  player.spiral(:medium)
  player.wait(golden_ticks)
  player.play([:serve, :go_on])
  player.serve_puddles(1)
  player.wait(rush_ticks)
  for medium in Medium.all {
    player.medium = medium
    expect shown.captions(edit player)[..3] == [
      ["Kal dosa", "☆☆☆ 0", "0 rupees"],
      ["Plain dosa", "★★★ 99", "50 + 25 tip"],
      ["Benne dosa", "left", ""],
    ]
  }

  served = copy player.app.kitchen.plates
  player.play([:look_closer])
  expect_review(edit player, served[1].dosa, customer: 0)

  // Nine places to the left is one to the right.
  player.play([:go_back])
  for _ in 0..9 { player.play([:select_previous]) }
  player.play([:look_closer])
  expect_review(edit player, served[0].dosa, customer: 1)
  expect player.screen().contains("Tip      25 rupees")
}

test "the table waits for the last plate, and shows the best rush even after a breakfast" {
  var player = Player.in_rush()
  cook.work_the_rush(edit player.app.kitchen, usual: :high, wide: :medium)
  player.wait(100)
  expect player.screen().contains("Space see the table")
  player.play([:go_on])
  expect player.screen().contains("takings 770 rupees  best 770 rupees")
  expect shown.captions(edit player).all(caption => caption[1].starts_with("★★★"))

  player.play([:start_breakfast])
  player.serve_puddles(6)
  player.play([:start_rush])
  player.app.kitchen = cook.new_rush()
  cook.work_the_rush(edit player.app.kitchen, usual: :medium, wide: :medium)
  player.play([:go_on])
  expect player.screen().contains("takings 399 rupees  best 770 rupees")
}

type Before = first_pour | breakfast_table | rush_table

test "r starts a rush before a breakfast's first pour, and from either table, on fresh iron" {
  var player = Player.at_breakfast()
  match each(Before.all) {
    :first_pour => {}
    :breakfast_table => player.serve_puddles(6)
    :rush_table => {
      player.play([:start_rush, :low_flame])
      player.wait(rush_ticks)
    }
  }

  player.wait(5)
  earlier = copy player.app.kitchen.orders
  expect player.screen().contains("r rush hour")
  player.press(each("r", "R"))
  expect shown.queue(edit player) == ">1:40s 2:40s" and player.app.kitchen.orders != earlier
  expect player.app.kitchen.griddle == Griddle.new()
  expect player.screen().contains("medium flame") and player.screen().contains("takings 0 rupees")
}

test "r does nothing once a dosa is cooking or served, in a pause or during a rush" {
  var player = Player.at_breakfast()
  player.play(
    each(
      [:pour],
      [:pour, :serve],
      [:pour, :serve, :go_on],
      [:pause],
      [:start_rush],
      [:start_rush, :pour],
      [:start_rush, :pour, :serve],
      [:pour, :bin, :pour],
      [:pour, :serve, :go_on, :pour, :bin],
      [:start_rush, :pour, :bin],
    )
  )

  before = player.screen()
  player.press("r")
  expect player.screen() == before and not before.contains("r rush hour")
}
