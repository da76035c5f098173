// Steering, serving, Caps Lock and the line of keys.
import ./player { Player }

test "the first screen shows the order and the keys" {
  var player = Player.at_breakfast()
  screen = player.screen()
  expect screen.contains("order 1 of 6") and screen.contains("medium (28 cm)")
  expect screen.contains("Space pour") and screen.contains("q quit")
}

test "while I cook, the screen names b along with the other keys" {
  var player = if each(true, false) { Player.in_rush() } else { Player.at_breakfast() }
  expect not player.screen().contains("b bin")
  for space in ["lift", "lower"] {
    player.press(" ")
    expect player.screen().lines()[23].trim()
      == "→ out  ← in  ↓ press  ↑ ease  Space {space}  Enter serve  b bin  p pause  q quit"
  }
}

test "the arrows and the letters steer the ladle" {
  var player = Player.at_breakfast()
  player.play([:pour])
  if each(true, false) {
    player.play([:widen, :widen, :widen, :narrow, :press_harder, :press_harder, :ease_off])
  } else {
    player.press(each("dddassw", "DDDASSW"))
  }

  player.wait(15)
  expect player.app.kitchen.ladle.reach_cm() == 2.0
  expect player.app.kitchen.ladle.pressure == :steady
}

test "the ladle stops at the middle and at 18 cm, and a tap past either doesn't count" {
  var player = Player.at_breakfast()
  player.play([:pour, :lift, :narrow, :narrow, :narrow])
  player.wait(8)
  expect player.app.kitchen.ladle.reach_cm() == 0.0
  for _ in 0..25 {
    player.play([:widen])
    player.wait(4)
  }

  expect player.app.kitchen.ladle.reach_cm() == 18.0
  player.play([:narrow])
  player.wait(4)
  expect player.app.kitchen.ladle.reach_cm() == 17.0
}

test "pausing and the table's letters work with Caps Lock on" {
  var player = Player.at_breakfast()
  player.press("P")
  expect player.screen().contains("Paused")
  player.press("P")
  player.serve_puddles(6)
  player.press("DDA")
  expect player.app.selected_customer == 1
  player.press("N")
  expect player.screen().contains("order 1 of 6")
}

test "Enter serves once, and holding it doesn't skip the plate" {
  var player = Player.at_breakfast()
  player.play([:pour, :serve, :serve, :serve])
  expect player.app.kitchen.plates.size == 1 and player.screen().contains("0 points")
  player.play([:go_on])
  expect player.screen().contains("order 2 of 6")
}
