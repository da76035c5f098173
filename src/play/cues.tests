// The gauges and the cue beside a dosa that's on the griddle.
import /src/cook
import /src/ladle { Pressure }
import /src/measure { Measures }
import /src/orders { Dish }
import ./player { Action, Player }
import ./shown

const too_light = "Too light. This size wants firm pressure."
const keep_tapping = "Keep tapping → to widen."

test "the gauges follow the dosa, and a cue warns of a tear" {
  var player = Player.at_breakfast()
  player.press_to(:hard)
  player.play([:pour])
  player.wait(90)
  screen = player.screen()
  expect screen.contains("Pressure ███████████████ hard") and screen.contains("16/28 cm")
  expect screen.contains("It's dragging!")
  player.play([:lift])
  expect player.screen().contains("Let it cook.")
}

test "on hot iron, the ladle is red for half a second before it tears" {
  (flame, pressure, taps, tearing_tick) =
    each((Action.high_flame, Pressure.hard, 0, 48), (Action.medium_flame, Pressure.firm, 4, 55))
  var player = Player.in_rush()
  player.play([:high_flame])
  player.wait(900)
  player.press_to(pressure)
  player.play([flame, :pour])
  player.wait(11)
  for _ in 0..taps {
    player.play([:widen])
    player.wait(5)
  }

  player.wait(tearing_tick - 14 - 11 - 5 * taps)
  for _ in 0..13 {
    player.wait(1)
    expect shown.griddle_symbols(edit player).contains("!")
    expect player.screen().contains("It's dragging!") and cook.torn_area(player.app.kitchen) == 0
  }

  player.wait(1)
  expect cook.torn_area(player.app.kitchen) > 0
}

test "a giant spiral is red for a moment before halfway, and doesn't tear" {
  var player = Player.in_rush([:family]), red_ticks = List<Int>()
  rhythm = cook.rhythm(:giant, beat: 8)
  player.press_to(:hard)
  player.play([:pour])
  for tick, is_tap in rhythm {
    player.follow([is_tap])
    if shown.griddle_symbols(edit player).contains("!") { red_ticks.push(tick + 1) }
  }

  expect rhythm.size == 168 and red_ticks == List.filled_by(14, later => 62 + later)
  expect cook.measures_in(player.app.kitchen) is Measures { diameter: 37, torn_spots: 0, .. }
}

test "after the lift, the cue says to wait, then to serve, and then that it's too dark" {
  var player = Player.in_rush([:plain])
  player.spiral(:medium)
  for tick in 0..293 {
    expect shown.cue(edit player)
      == if tick < 232 { "Let it cook." } else { "It's ready. Serve it!" }
    player.wait(1)
  }

  expect shown.cue(edit player) == "It's getting too dark. Serve it!"
  expect player.screen().contains(" 59/54")
}

test "the cue says when the pressure is too light, in time to save the dosa" {
  var player = Player.in_rush([:masala])
  rhythm = cook.rhythm(:large, beat: 8)
  player.play([:pour])
  expect shown.cue(edit player) == too_light
  player.follow(rhythm[..25])
  player.play([:press_harder])
  expect shown.cue(edit player) == too_light
  player.play([:press_harder])
  expect shown.cue(edit player) == keep_tapping
  player.follow(rhythm[25..])
  player.play([:lift])
  player.wait(180)
  player.play([:serve])
  plate = player.app.kitchen.plates[0]
  expect plate.measures is Measures { diameter: 31, shade: 50, .. } and plate.points() == 98
}

test "a spiral that's too light hasn't outrun the batter" {
  var player = Player.in_rush([:masala])
  player.play([:pour])
  player.follow(cook.rhythm(:large, beat: 8))
  expect player.screen().contains(" 23/32 cm") and shown.cue(edit player) == too_light
  player.play([:lift])
  expect shown.cue(edit player) == "Let it cook."
}

test "the cue doesn't ask for a pressure that would tear" {
  var player = Player.in_rush([:masala])
  player.play([:pour])
  player.wait(110)
  expect shown.cue(edit player) == keep_tapping
}

test "the cue names the pressure of the size that was ordered" {
  (dish, words) = each(
    (Dish.kal, keep_tapping),
    (:plain, "Too light. This size wants steady pressure."),
    (:paper, "Too light. This size wants hard pressure."),
  )

  var player = Player.in_rush([dish])
  player.play([:pour])
  expect shown.cue(edit player) == words
}
