// Every screen fits the terminal. Text that doesn't fit would end in "…".
import /src/cook
import /src/picture { Medium }
import ./player { PlateCount, Player, rush_ticks }

fn Player.expect_color_at_any_size(edit self) {
  @medium = :true_color
  for size in [(0, 0), (1, 1), (80, 24), (81, 25), (80, 200), (500, 24), (300, 90)] {
    @session.resize(size)
    screen = @screen()
    expect screen.contains("▀") == (size.0 >= 80)
    if size.0 >= 80 { expect not screen.contains("…") }
  }
}

test "whatever is typed, no text is cut off at 80 by 24" (served: PlateCount, choices: [u8; 8]) {
  var player = Player.at_breakfast()
  player.serve_puddles(served)
  for choice in choices {
    player.press_any(choice)
    player.wait(1)
    expect not player.screen().contains("…")
  }
}

test "whatever is typed in a rush, no text is cut off at 80 by 24" (
  medium: Medium,
  choices: [(u8, u8); 12],
) {
  var player = Player.in_rush()
  player.medium = medium
  for (choice, ticks) in choices {
    player.press_any(choice)
    expect not player.screen().contains("…")
    if player.app.screen is :kitchen { cook.wait(edit player.app.kitchen, ticks) }
    expect not player.screen().contains("…")
  }
}

test "every screen can be drawn in color at any size" {
  var player = Player.at_breakfast()
  if each(true, false) {
    player.play(each([], [:pour], [:pour, :serve]))
  } else {
    player.serve_puddles(6)
  }

  player.expect_color_at_any_size()
}

test "every screen of a rush can be drawn in color at any size" {
  var player = Player.in_rush()
  if each(true, false) {
    player.play(each([], [:pour], [:pour, :serve]))
  } else {
    player.serve_puddles(2)
  }

  if each(true, false) { cook.wait(edit player.app.kitchen, rush_ticks) }
  player.expect_color_at_any_size()
}
