// A Session runs the view with no terminal.
import ./cook
import ./measure { Measures }
import ./orders { Dish }
import ./tiles

const down = "\x1b[B"
const right = "\x1b[C"
type Player { app: App, session: ui.Session, medium: Medium = :symbols }

fn Player.new() -> Player {
  Player { app: App.new(1), session: ui.Session.new((80, 24)) }
}

fn Player.frame(edit self) -> tui.Frame {
  @session.render((edit provider) => with ui.View = edit provider { show(edit @app, @medium) })
}

fn Player.screen(edit self) -> Text { @frame().text() }

// Types these keys, and then lets some ticks pass.
fn Player.press(edit self, keys: Str, ticks: Int = 0) {
  @session.send_keys(keys)
  _ = @screen()
  for _ in 0..ticks {
    @session.advance(heat.tick)
    _ = @screen()
  }
}

test "the gauges follow the dosa, and a cue warns of a tear" {
  var player = Player.new()
  player.press("sss ", ticks: 90)
  screen = player.screen()
  expect screen.contains("Pressure ███████████████ hard") and screen.contains("16/28 cm")
  expect screen.contains("It's dragging!")
  player.press(" ")
  expect player.screen().contains("Let it cook.")
}

// Lets this much time go by with no frame drawn.
fn Player.skip(edit self, time: Duration) {
  @session.advance(time)
  _ = @screen()
}

type PlateCount = Int where 0 <= it <= 6

test "whatever is typed, no text is cut off at 80 by 24" (served: PlateCount, choices: [u8; 8]) {
  var player = Player.new()
  player.press(" \r ".repeat(served))
  for choice in choices {
    events = player.session.active_events()
    player.session.send_event(events[choice % events.size])
    player.session.advance(heat.tick)
    expect not player.screen().contains("…")
  }
}

test "every screen can be drawn in color at any size" {
  var player = Player.new()
  player.press(each(Text(""), " ", " \r", " \r ".repeat(6)))
  player.medium = :true_color
  for size in [(0, 0), (1, 1), (80, 24), (81, 25), (80, 200), (500, 24), (300, 90)] {
    player.session.resize(size)
    expect player.screen().contains("▀") == (size.0 >= 80)
  }
}

// Starts a rush in which the customers order these dishes first.
fn Player.in_rush(first: [Dish] = []) -> Player {
  var player = Player.new()
  player.press("r")
  player.app.kitchen = cook.new_rush(first)
  player.press("")
  player
}

// Lets these ticks pass on the clock, with a frame each second.
fn Player.wait(edit self, ticks: Int) {
  for _ in 0..ticks / 25 { @skip(1s) }
  @skip(heat.tick * (ticks % 25))
}

// Reads the queue from the screen, as each customer's number from 1 and their seconds. The chosen
// one has a ">" first. In a crowd, the others have just one line.
fn Player.shown_queue(edit self, is_crowded: Bool = false) -> Text {
  lines = @screen().lines().map(line => Text(line))
  var shown = List<Text>()
  for row, line in lines {
    for turn, order in @app.kitchen.orders {
      (dish, width) = (order.dish, order.dish.width)
      is_chosen = line.contains("> ")
      has_two_lines = is_chosen or not is_crowded
      title = if has_two_lines {
        "{dish.title} for {order.customer}"
      } else {
        "{order.customer}: {width.name} and {dish.crispness.name}"
      }

      (before, some(after)) = line.cut_text(title) else continue
      wish = "{width.name} ({width.centimeters} cm) and {dish.crispness.name}"
      expect before.ends_with("> ") == is_chosen and lines[row + 1].ends_with(wish) == has_two_lines
      shown.push("{if is_chosen { ">" } else { "" }}{turn + 1}:{after.trim()}")
    }
  }

  shown.join(" ")
}

test "whatever is typed in a rush, no text is cut off at 80 by 24" (
  medium: Medium,
  choices: [(u8, u8); 12],
) {
  var player = Player.in_rush()
  player.medium = medium
  for (choice, ticks) in choices {
    events = player.session.active_events()
    player.session.send_event(events[choice % events.size])
    expect not player.screen().contains("…")
    if player.app.screen is :kitchen { cook.wait(edit player.app.kitchen, ticks) }
    expect not player.screen().contains("…")
  }
}

test "every screen of a rush can be drawn in color at any size" {
  var player = Player.in_rush()
  player.press(each(Text(""), " ", " \r", " \r  \r "))
  if each(true, false) { cook.wait(edit player.app.kitchen, 3000) }
  player.medium = :true_color
  for size in [(0, 0), (1, 1), (80, 24), (81, 25), (80, 200), (500, 24), (300, 90)] {
    player.session.resize(size)
    expect player.screen().contains("▀") == (size.0 >= 80)
    if size.0 >= 80 { expect not player.screen().contains("…") }
  }
}

// Returns the symbols in the griddle's picture.
fn Player.griddle_symbols(edit self) -> Text {
  tiles.of_frame(@frame())[1..23].map(row => tiles.words(row[..45])).join("")
}

test "on hot iron, the ladle is red for half a second before it tears" {
  (keys, taps, tearing_tick) = each(("sss ", 0, 48), ("2ss ", 4, 55))
  var player = Player.in_rush()
  player.press("3")
  player.wait(900)
  player.press(keys, ticks: 11)
  for _ in 0..taps { player.press(right, ticks: 5) }
  player.wait(tearing_tick - 14 - 11 - 5 * taps)
  for _ in 0..13 {
    player.wait(1)
    expect player.griddle_symbols().contains("!") and player.screen().contains("It's dragging!")
    expect cook.torn_area(player.app.kitchen) == 0
  }

  player.wait(1)
  expect cook.torn_area(player.app.kitchen) > 0
}

// Returns the cue, with its lines joined. It's all that's below the gauges in a rush.
fn Player.cue(edit self) -> Text {
  tiles.of_frame(@frame())[19..23].map(row => tiles.words(row[45..])).join(" ").trim()
}

const too_light = "Too light. This size wants firm pressure."
const keep_tapping = "Keep tapping → to widen."

// Plays these ticks of a large spiral, counted from the pour.
fn Player.large_spiral(edit self, from: Int, to: Int) {
  for tick in from..to {
    is_tap = 10 <= tick < 10 + 13 * 8 and (tick - 10) % 8 == 0
    @press(if is_tap { right } else { "" }, ticks: 1)
  }
}

test "the cue says when the pressure is too light, in time to save the dosa" {
  var player = Player.in_rush([:masala])
  player.press(" ")
  expect player.cue() == too_light
  player.large_spiral(0, 25)
  player.press(down)
  expect player.cue() == too_light
  player.press(down)
  expect player.cue() == keep_tapping
  player.large_spiral(25, 144)
  player.press(" ")
  player.wait(180)
  player.press("\r")
  plate = player.app.kitchen.plates[0]
  expect plate.measures is Measures { diameter: 31, shade: 50, .. } and plate.points() == 98
}

test "a spiral that's too light hasn't outrun the batter" {
  var player = Player.in_rush([:masala])
  player.press(" ")
  player.large_spiral(0, 144)
  expect player.screen().contains(" 23/32 cm") and player.cue() == too_light
  player.press(" ")
  expect player.cue() == "Let it cook."
}

test "the cue doesn't ask for a pressure that would tear" {
  var player = Player.in_rush([:masala])
  player.press(" ")
  player.wait(110)
  expect player.cue() == keep_tapping
}

test "the cue names the pressure of the size that was ordered" {
  (dish, words) = each(
    (Dish.kal, keep_tapping),
    (:plain, "Too light. This size wants steady pressure."),
    (:paper, "Too light. This size wants hard pressure."),
  )

  var player = Player.in_rush([dish])
  player.press(" ")
  expect player.cue() == words
}

test "in a rush, q pauses, and then quits" {
  var player = Player.in_rush()
  player.press(" ")
  player.wait(50)
  before = cook.dosa_in(player.app.kitchen).cells
  player.press("q")
  expect not player.session.has_quit() and player.screen().contains("Paused")
  player.wait(100)
  player.press("p")
  expect cook.dosa_in(player.app.kitchen).cells == before and player.shown_queue() == ">1:38s 2:38s"
  player.press("Q")
  expect not player.session.has_quit()
  player.press("q")
  expect player.session.has_quit()
}

test "q quits at once from a pause, a plate, the table or a closer look" {
  var player = Player.new()
  table_keys = " \r ".repeat(6)
  player.press(each(Text("p"), " \r", "r \r", table_keys, table_keys + "\r"))
  player.press(each("q", "Q"))
  expect player.session.has_quit()
}

test "q quits at once on a terminal that's too small" {
  var player = Player.new()
  player.press(" ")
  player.session.resize(each((79, 24), (80, 23), (1, 1), (0, 0)))
  player.press("q")
  expect player.session.has_quit()
}

type Choices = List<u8> where it.size <= 6

test "whatever has been typed, no single letter ends the program while time is running" (
  is_rush: Bool,
  served: PlateCount,
  choices: Choices,
) {
  var player = if is_rush { Player.in_rush() } else { Player.new() }
  player.press(" \r ".repeat(served))
  for choice in choices {
    events = player.session.active_events()
    player.session.send_event(events[choice % events.size])
    _ = player.screen()
    if player.session.has_quit() { return }
  }

  // The screen has a timer only while time is running.
  if player.session.next_timeout() is none { return }
  for letter in "abcdefghijklmnopqrstuvwxyzABCDEFGHIJKLMNOPQRSTUVWXYZ".chars {
    var slipped = copy player
    slipped.press("{letter}")
    expect not slipped.session.has_quit()
  }
}
