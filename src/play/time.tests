// When time runs, and when it stands still.
import /src/cook
import ./player { Player, golden_ticks }

// Unlike `wait`, this draws no frame on the way, as when the game has no timer or is held up.
fn Player.jump_clock(edit self, time: Duration) {
  @session.advance(time)
  _ = @frame()
}

test "nothing cooks or moves while the game is paused" {
  var player = Player.at_breakfast()
  player.play([:pour, :pause])
  before = player.app.kitchen.griddle.iron
  player.play([:press_harder, :serve])
  player.wait(5)
  expect player.app.kitchen.griddle.iron == before and player.screen().contains("Paused")
  expect player.app.kitchen.plates.is_empty() and player.app.kitchen.ladle.pressure == :light
  player.play([:resume])
  player.wait(1)
  expect player.app.kitchen.griddle.iron != before
}

test "a lifted ladle shows during a pause" {
  var player = Player.at_breakfast()
  player.play([:pour])
  for _ in 0..8 { player.play([:widen]) }
  player.play([:lift, :pause])
  expect player.screen().contains("Paused") and player.screen().count("^") > 10
}

test "nothing cooks while the terminal is too small to show it" {
  var player = Player.at_breakfast()
  player.play([:pour])
  player.resize(each((79, 24), (80, 23)))
  before = player.app.kitchen.griddle.iron
  player.wait(5)
  expect player.app.kitchen.griddle.iron == before and player.screen().contains("80 by 24")
  player.resize((80, 24))
  player.wait(1)
  expect player.app.kitchen.griddle.iron != before
}

test "ten seconds paused, or with the terminal too small, are never made up" {
  var player = Player.at_breakfast()
  player.spiral(:medium)
  var expected = copy player.app.kitchen
  if each(true, false) {
    player.play([:pause])
    player.jump_clock(10s)
    player.play([:resume])
  } else {
    player.resize((60, 20))
    player.jump_clock(10s)
    player.resize((80, 24))
  }

  player.wait(golden_ticks)
  cook.wait(edit expected, golden_ticks)
  expect cook.dosa_in(player.app.kitchen).cells == cook.dosa_in(expected).cells
  player.play([:serve])
  made = player.app.kitchen.plates[0].measures
  expect made.diameter == 27 and made.shade == 51
}

test "the time that a plate is on show is never made up" {
  var player = Player.at_breakfast()
  player.play([:pour])
  player.wait(5)
  player.play([:serve])
  before = player.app.kitchen.griddle
  player.jump_clock(each(500ms, 10s))
  player.play([:go_on])
  expect player.app.kitchen.griddle == before
  player.wait(1)
  expect player.app.kitchen.griddle != before
}

test "if the program is stopped for half a minute, only a second passes" {
  var player = Player.at_breakfast()
  player.spiral(:medium)
  player.wait(25)
  var expected = copy player.app.kitchen
  cook.wait(edit expected, 25)
  player.jump_clock(30s)
  expect player.app.kitchen.griddle == expected.griddle
  player.wait(golden_ticks - 2 * 25)
  player.play([:serve])
  expect player.app.kitchen.plates[0].measures.shade == 51
}
