// A Session runs the view with no terminal.

const up = "\x1b[A"
const down = "\x1b[B"
const right = "\x1b[C"
const left = "\x1b[D"

type Player { app: App, session: ui.Session, medium: Medium = :symbols }

fn Player.new() -> Player {
  Player { app: App.new(1), session: ui.Session.new((80, 24)) }
}

fn Player.screen(edit self) -> Text {
  frame =
    @session.render((edit provider) => with ui.View = edit provider { show(edit @app, @medium) })
  frame.text()
}

// Types these keys, and then lets some ticks pass.
fn Player.press(edit self, keys: Str, ticks: Int = 0) {
  @session.send_keys(keys)
  _ = @screen()
  for _ in 0..ticks {
    @session.advance(heat.tick)
    _ = @screen()
  }
}

test "the first screen shows the order and the keys" {
  var player = Player.new()
  screen = player.screen()
  expect screen.contains("order 1 of 6") and screen.contains("medium (28 cm)")
  expect screen.contains("Space pour") and screen.contains("q quit")
}

test "the arrows and the letters steer the ladle" {
  keys = each("{right}{right}{right}{left}{down}{down}{up}", Text("dddassw"))
  var player = Player.new()
  player.press(" {keys}", ticks: 15)
  expect player.app.kitchen.ladle.reach_cm() == 2.0
  expect player.app.kitchen.ladle.pressure == :steady
}

test "Enter serves once, and holding it doesn't skip the plate" {
  var player = Player.new()
  player.press(" \r\r\r")
  expect player.app.kitchen.plates.size == 1 and player.screen().contains("0 points")
  player.press(" ")
  expect player.screen().contains("order 2 of 6")
}

test "the gauges follow the dosa, and a cue warns of a tear" {
  var player = Player.new()
  player.press("sss ", ticks: 90)
  screen = player.screen()
  expect screen.contains("Pressure ███████████████ hard") and screen.contains("16/28 cm")
  expect screen.contains("It's dragging!")
  player.press(" ")
  expect player.screen().contains("Let it cook.")
}

test "a good dosa is shown with its browning, its stars and some praise" {
  var player = Player.new()
  player.press("s ", ticks: 10)
  for _ in 0..11 { player.press(right, ticks: 9) }
  player.press("", ticks: 30)
  player.press(" ")
  while not player.screen().contains("It's ready.") { player.press("", ticks: 10) }
  player.press("\r")
  screen = player.screen()
  expect screen.contains("★★★") and screen.contains("Tears    none")
  expect screen.contains(player.app.kitchen.order().dish.crispness.praise)
  expect screen.count("=") + screen.count("+") + screen.count("*") > 200
}

test "a puddle is sent back, with what each fault cost" {
  var player = Player.new()
  player.press(" \r")
  screen = player.screen()
  expect screen.contains("☆☆☆  0 points") and screen.contains("This bit is still batter.")
  expect screen.lines().any(line => line.contains("Raw      100%") and line.ends_with("-196"))
}

test "after breakfast, every plate is on the table and can be looked at again" {
  var player = Player.new()
  player.press(" \r ".repeat(6))
  orders = player.app.kitchen.orders
  for order in orders { expect player.screen().contains(order.dish.title) }
  player.press("{left}{left}{right}\r")
  expect player.screen().contains("{orders[5].dish.title} for {orders[5].customer}")
  player.press(" n")
  expect player.screen().contains("order 1 of 6") and player.app.kitchen.orders != orders
}

test "nothing cooks or moves while the game is paused" {
  var player = Player.new()
  player.press(" p")
  before = player.app.kitchen.griddle.iron
  player.press("s\r", ticks: 5)
  expect player.app.kitchen.griddle.iron == before and player.screen().contains("Paused")
  expect player.app.kitchen.plates.is_empty() and player.app.kitchen.ladle.pressure == :light
  player.press("p", ticks: 1)
  expect player.app.kitchen.griddle.iron != before
}

test "nothing cooks while the terminal is too small to show it" {
  var player = Player.new()
  player.press(" ")
  player.session.resize(each((79, 24), (80, 23)))
  before = player.app.kitchen.griddle.iron
  player.press("", ticks: 5)
  expect player.app.kitchen.griddle.iron == before and player.screen().contains("80 by 24")
  player.session.resize((80, 24))
  player.press("", ticks: 1)
  expect player.app.kitchen.griddle.iron != before
}

type PlateCount = Int where 0 <= it <= 6

test "whatever is typed, no text is cut off at 80 by 24" (served: PlateCount, choices: [u8; 8]) {
  var player = Player.new()
  player.press(" \r ".repeat(served))
  for choice in choices {
    events = player.session.active_events()
    player.session.send_event(events[choice % events.size])
    player.session.advance(heat.tick)
    expect not player.screen().contains("…")
  }
}

test "every screen can be drawn in color at any size" {
  var player = Player.new()
  player.press(each(Text(""), " ", " \r", " \r ".repeat(6)))
  player.medium = :true_color
  for size in [(0, 0), (1, 1), (80, 24), (81, 25), (80, 200), (500, 24), (300, 90)] {
    player.session.resize(size)
    expect player.screen().contains("▀") == (size.0 >= 80)
  }
}
