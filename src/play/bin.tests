// Binning a dosa, and the table's count of the bin.
import /src/cook
import /src/dosa { Dosa }
import /src/measure { Measures }
import /src/picture { Medium }
import ./player { Player, golden_ticks, rush_ticks }
import ./shown

// At breakfast, the line about the bin takes a row from each picture on the table.
const picture_size_with_bin = (16, 8)

fn Player.serve_plain_dosa(edit self) {
  @spiral(:medium)
  @wait(golden_ticks)
  @play([:serve])
}

fn Player.expect_b_does_nothing(edit self) {
  before = @screen()
  @press("bB")
  expect @screen() == before
}

test "after a bin, the same order gets the dosa that it would have had anyway" {
  var player = Player.at_breakfast(), control = Player.at_breakfast()
  player.play([:press_harder, :pour, :bin])
  control.play([:press_harder])
  screen = player.screen()
  expect screen.contains("order 1 of 6") and screen.contains("score 0")
  expect screen == control.screen()
  player.serve_plain_dosa()
  control.serve_plain_dosa()
  plate = player.app.kitchen.plates[0]
  expect plate.measures is Measures { diameter: 27, shade: 51, .. }
  expect plate.dosa.cells == control.app.kitchen.plates[0].dosa.cells
}

test "B bins a torn dosa, lifted or lowered, and the next starts afresh at the same pressure" {
  var player = Player.at_breakfast()
  player.press_to(:hard)
  player.play([:pour, :widen, :widen, :widen])
  player.wait(150)
  if each(true, false) { player.play([:lift]) }
  expect cook.torn_area(player.app.kitchen) == 48
  expect shown.griddle_symbols(edit player).contains("x")
  player.press("B")
  expect Set.of(shown.griddle_symbols(edit player).char_list()) == Set.of([' ', '.', '\''])
  expect player.screen().contains("Pressure ███████████████ hard")
  player.play([:pour])
  ladle = player.app.kitchen.ladle
  expect ladle.position() == (0.0, 0.0) and not ladle.is_lifted and ladle.pressure == :hard
  player.play([:serve])
  plate = player.app.kitchen.plates[0]
  expect plate.customer == 0
    and plate.measures is Measures { diameter: 15, raw: 100, torn_spots: 0, .. }
}

test "the pressure can be changed after a bin, but the reach can't" {
  var player = Player.at_breakfast()
  player.press_to(:firm)
  player.play([:pour, :widen, :bin, :ease_off, :widen, :pour])
  player.wait(10)
  expect player.app.kitchen.ladle.pressure == :steady and player.app.kitchen.ladle.reach_cm() == 0.0
}

test "b does nothing before the pour, in a pause, on a small terminal or with a plate on show" {
  var player = Player.at_breakfast()
  player.play([:press_harder])
  player.expect_b_does_nothing()
  player.play([:pour, :pause])
  player.expect_b_does_nothing()
  player.play([:resume, :serve])
  player.expect_b_does_nothing()

  player.play([:go_on, :pour])
  cooking = player.screen()
  player.resize((79, 24))
  player.expect_b_does_nothing()
  player.resize((80, 24))
  expect player.screen() == cooking

  player.play([:serve, :go_on])
  player.serve_puddles(4)
  player.expect_b_does_nothing()
  expect player.screen().contains("new breakfast") and not player.screen().contains("bin")
}

test "a bin in a rush keeps the queue, the choice, the flame and the takings" {
  var player = Player.in_rush()
  player.play([:high_flame, :pour])
  player.wait(100)
  player.play([:bin])
  expect shown.queue(edit player) == ">1:36s 2:36s"
  expect player.screen().contains("high flame") and player.screen().contains("takings 0 rupees")
  player.wait(25)
  player.play([:choose_next])
  expect shown.queue(edit player) == "1:35s >2:35s"
}

test "a rush pays for the dosa after a bin as usual, and its table counts the bin" {
  var player = Player.in_rush([:kal, :plain])
  player.play([:choose_next, :press_harder, :pour, :bin])
  player.serve_plain_dosa()
  card = player.screen()
  expect card.contains("99 points")
  expect card.contains("Payment  50 rupees") and card.contains("Tip      25 rupees")
  player.play([:go_on])
  player.wait(rush_ticks)
  for medium in Medium.all {
    player.medium = medium
    (screen, captions) = (player.screen(), shown.captions(edit player))
    expect captions[1] == ["Plain dosa", "★★★ 99", "50 + 25 tip"]
    expect captions.count(caption => caption[1] == "left") == 9
    expect screen.contains("takings 75 rupees") and screen.contains(" 1 in the bin")
    expect not screen.contains("…")
  }
}

test "a breakfast's table counts that game's bin, and no other's" {
  var player = Player.at_breakfast()
  player.play([:pour, :bin, :pour, :bin])
  player.serve_puddles(5)
  player.play([:pour, :bin, :bin])
  player.serve_puddles(1)
  screen = player.screen()
  expect screen.contains(" 3 in the bin")
    and screen.count("☆☆☆ 0") == 6
    and not screen.contains("…")
  for order in player.app.kitchen.orders { expect screen.contains(order.dish.title) }
  expect shown.places_of(edit player, Dosa.pour(), picture_size_with_bin).size == 6
  player.play([:start_breakfast])
  player.serve_puddles(6)
  expect player.screen().contains("new breakfast") and not player.screen().contains("bin")
}

test "r works again after a bin, and the rush starts with an empty bin" {
  var player = Player.at_breakfast()
  player.play([:pour, :bin])
  expect player.screen().contains("r rush hour")
  player.play([:start_rush])
  expect shown.queue(edit player) == ">1:40s 2:40s"
  player.wait(rush_ticks)
  expect player.screen().contains("the rush is over") and not player.screen().contains("bin")
}
