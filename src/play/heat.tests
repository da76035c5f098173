// The flame's keys, and what the screen says about the iron before a pour.
import ./player { Action, Player }
import ./shown

fn Player.shown_degrees(edit self) -> Int {
  screen = @screen()
  (_, some(rest)) = screen.cut_text("The middle is at ") else panic("no heat is shown")
  rest.cut(' ').0.to_int() else panic("the heat isn't a number")
}

fn Player.expect_hint(edit self, degrees: Int, hint: Str) {
  expect shown.sidebar(edit self).join(" ").contains("The middle is at {degrees} °C. {hint}")
}

test "the hint tells fresh iron from a cool patch" {
  var player = Player.at_breakfast()
  player.expect_hint(230, "On iron this hot, batter sets and browns quickly.")
  player.play([:pour, :lift])
  player.wait(250)
  player.play([:bin])
  player.expect_hint(170, "On the cool patch, batter stays wet longer and browns slowly.")
}

test "the hint follows the flame" {
  (turn_flame, degrees, hint) = each(
    (Action.high_flame, 305, "Batter browns fast here, but a wide spiral may tear."),
    (Action.low_flame, 198, "On iron this cool, batter stays wet longer and browns slowly."),
  )

  var player = Player.in_rush()
  player.play([turn_flame])
  player.wait(300)
  player.expect_hint(degrees, hint)
}

test "the cool patch fades while the player waits to pour, and a new breakfast has none" {
  var player = Player.at_breakfast()
  player.serve_puddles(4)
  _ = player.cook_and_serve()
  player.play([:go_on])
  cooled = player.shown_degrees()
  player.wait(25)
  expect cooled < player.shown_degrees() < 200

  player.serve_puddles(1)
  player.play([:start_breakfast])
  expect player.shown_degrees() == 230 and player.screen().contains("★ 0 of 18  score 0")
  expect player.app.kitchen.griddle == Player.at_breakfast().app.kitchen.griddle
}

test "1, 2 and 3 set the flame before and after the pour, and it stays set between orders" {
  (turn_flame, flame, least, most) =
    each((Action.high_flame, "high", 304, 307), (Action.low_flame, "low", 197, 199))
  var player = Player.in_rush()
  player.play([turn_flame])
  player.wait(300)
  expect least <= player.shown_degrees() < most and player.screen().contains("{flame} flame")
  expect not player.screen().contains("cool patch")
  player.play([:pour, :medium_flame])
  expect player.screen().contains("medium flame")
  player.play([turn_flame, :serve, :medium_flame, :go_on])
  expect player.screen().contains("{flame} flame")
}

test "at breakfast, 1, 2, 3 and Tab do nothing, and there's no money" {
  var player = Player.at_breakfast(), control = Player.at_breakfast()
  digit = each("1", "2", "3")
  for action in [none, some(Action.pour), some(Action.serve), some(Action.go_on)] {
    if action is some(next) {
      player.play([next])
      control.play([next])
    }

    player.press("{digit}\t")
    player.wait(3)
    control.wait(3)
    expect player.screen() == control.screen() and not player.screen().contains("rupee")
    expect player.app.kitchen.griddle == control.app.kitchen.griddle
  }
}
