// When q pauses, and when it quits.
import /src/cook
import ./player { PlateCount, Player }
import ./shown

test "in a rush, q pauses, and then quits" {
  var player = Player.in_rush()
  player.play([:pour])
  player.wait(50)
  before = cook.dosa_in(player.app.kitchen).cells
  player.press("q")
  expect not player.session.has_quit() and player.screen().contains("Paused")
  player.wait(100)
  player.play([:resume])
  expect cook.dosa_in(player.app.kitchen).cells == before
  expect shown.queue(edit player) == ">1:38s 2:38s"
  player.press("Q")
  expect not player.session.has_quit()
  player.press("q")
  expect player.session.has_quit()
}

test "q quits at once from a pause, a plate, the table or a closer look" {
  var player = Player.at_breakfast()
  if each(true, false) {
    player.play(each([:pause], [:pour, :serve], [:start_rush, :pour, :serve]))
  } else {
    player.serve_puddles(6)
    if each(true, false) { player.play([:look_closer]) }
  }

  player.press(each("q", "Q"))
  expect player.session.has_quit()
}

test "q quits at once on a terminal that's too small" {
  var player = Player.at_breakfast()
  player.play([:pour])

  // The key is already waiting when the view first sees the new size.
  player.session.resize(each((79, 24), (80, 23), (1, 1), (0, 0)))
  player.press("q")
  expect player.session.has_quit()
}

type Choices = List<u8> where it.size <= 6

test "whatever has been typed, no single letter ends the program while time is running" (
  is_rush: Bool,
  served: PlateCount,
  choices: Choices,
) {
  var player = if is_rush { Player.in_rush() } else { Player.at_breakfast() }
  player.serve_puddles(served)
  for choice in choices {
    player.press_any(choice)
    if player.session.has_quit() { return }
  }

  // The screen has a timer only while time is running.
  if player.session.next_timeout() is none { return }
  for letter in "abcdefghijklmnopqrstuvwxyzABCDEFGHIJKLMNOPQRSTUVWXYZ".chars {
    var slipped = copy player
    slipped.press("{letter}")
    expect not slipped.session.has_quit()
  }
}
