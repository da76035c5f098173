// A Session runs the view with no terminal.
import ./cook
import ./dosa { Dosa }
import ./measure { Measures }
import ./orders { Dish }
import ./tiles

const down = "\x1b[B"
const right = "\x1b[C"
type Player { app: App, session: ui.Session, medium: Medium = :symbols }

fn Player.new() -> Player {
  Player { app: App.new(1), session: ui.Session.new((80, 24)) }
}

fn Player.frame(edit self) -> tui.Frame {
  @session.render((edit provider) => with ui.View = edit provider { show(edit @app, @medium) })
}

fn Player.screen(edit self) -> Text { @frame().text() }

// Types these keys, and then lets some ticks pass.
fn Player.press(edit self, keys: Str, ticks: Int = 0) {
  @session.send_keys(keys)
  _ = @screen()
  for _ in 0..ticks {
    @session.advance(heat.tick)
    _ = @screen()
  }
}

test "the gauges follow the dosa, and a cue warns of a tear" {
  var player = Player.new()
  player.press("sss ", ticks: 90)
  screen = player.screen()
  expect screen.contains("Pressure ███████████████ hard") and screen.contains("16/28 cm")
  expect screen.contains("It's dragging!")
  player.press(" ")
  expect player.screen().contains("Let it cook.")
}

// The ticks between presses for each order. Some are rushed or slow, so that the marks differ.
const beats = [9, 6, 24, 8, 4, 10]

// Cooks the current order and presses Enter. Returns the dosa as it last lay on the griddle.
fn Player.cook_and_serve(edit self) -> Dosa {
  edit kitchen = @app.kitchen
  cook.prepare(edit kitchen, cook.order(kitchen).dish, beats[kitchen.plates.size])
  made = cook.dosa_in(kitchen)
  @press("\r")
  made
}

// Returns each place where the screen shows this dosa on a leaf.
fn Player.places_of(edit self, made: Dosa, size: (Int, Int)) -> List<(Int, Int)> {
  screen = tiles.of_frame(@frame())
  tiles.places(screen, tiles.of_picture(scenes.plate(made.cells), size, @medium))
}

fn Player.shown_degrees(edit self) -> Int {
  screen = @screen()
  (_, some(rest)) = screen.cut_text("The middle is at ") else panic("no heat is shown")
  rest.cut(' ').0.to_int() else panic("the heat isn't a number")
}

test "the cool patch fades while the player waits to pour, and a new breakfast has none" {
  var player = Player.new()
  player.press(" \r ".repeat(4))
  _ = player.cook_and_serve()
  player.press(" ")
  cooled = player.shown_degrees()
  player.press("", ticks: 25)
  expect cooled < player.shown_degrees() < 200

  player.press(" \r n")
  expect player.shown_degrees() == 230 and player.screen().contains("★ 0 of 18  score 0")
  expect player.app.kitchen.griddle == Player.new().app.kitchen.griddle
}

// Lets this much time go by with no frame drawn.
fn Player.skip(edit self, time: Duration) {
  @session.advance(time)
  _ = @screen()
}

type PlateCount = Int where 0 <= it <= 6

test "whatever is typed, no text is cut off at 80 by 24" (served: PlateCount, choices: [u8; 8]) {
  var player = Player.new()
  player.press(" \r ".repeat(served))
  for choice in choices {
    events = player.session.active_events()
    player.session.send_event(events[choice % events.size])
    player.session.advance(heat.tick)
    expect not player.screen().contains("…")
  }
}

test "every screen can be drawn in color at any size" {
  var player = Player.new()
  player.press(each(Text(""), " ", " \r", " \r ".repeat(6)))
  player.medium = :true_color
  for size in [(0, 0), (1, 1), (80, 24), (81, 25), (80, 200), (500, 24), (300, 90)] {
    player.session.resize(size)
    expect player.screen().contains("▀") == (size.0 >= 80)
  }
}

// Starts a rush in which the customers order these dishes first.
fn Player.in_rush(first: [Dish] = []) -> Player {
  var player = Player.new()
  player.press("r")
  player.app.kitchen = cook.new_rush(first)
  player.press("")
  player
}

// Lets these ticks pass on the clock, with a frame each second.
fn Player.wait(edit self, ticks: Int) {
  for _ in 0..ticks / 25 { @skip(1s) }
  @skip(heat.tick * (ticks % 25))
}

fn Player.spiral(edit self) {
  @press(" ", ticks: 10)
  for _ in 0..11 { @press(right, ticks: 8) }
  @wait(30)
  @press(" ")
}

// Reads the queue from the screen, as each customer's number from 1 and their seconds. The chosen
// one has a ">" first. In a crowd, the others have just one line.
fn Player.shown_queue(edit self, is_crowded: Bool = false) -> Text {
  lines = @screen().lines().map(line => Text(line))
  var shown = List<Text>()
  for row, line in lines {
    for turn, order in @app.kitchen.orders {
      (dish, width) = (order.dish, order.dish.width)
      is_chosen = line.contains("> ")
      has_two_lines = is_chosen or not is_crowded
      title = if has_two_lines {
        "{dish.title} for {order.customer}"
      } else {
        "{order.customer}: {width.name} and {dish.crispness.name}"
      }

      (before, some(after)) = line.cut_text(title) else continue
      wish = "{width.name} ({width.centimeters} cm) and {dish.crispness.name}"
      expect before.ends_with("> ") == is_chosen and lines[row + 1].ends_with(wish) == has_two_lines
      shown.push("{if is_chosen { ">" } else { "" }}{turn + 1}:{after.trim()}")
    }
  }

  shown.join(" ")
}

test "1, 2 and 3 set the flame before and after the pour, and it stays set between orders" {
  (key, flame, least, most) = each(("3", "high", 304, 307), ("1", "low", 197, 199))
  var player = Player.in_rush()
  player.press(key)
  player.wait(300)
  expect least <= player.shown_degrees() < most and player.screen().contains("{flame} flame")
  expect not player.screen().contains("cool patch")
  player.press(" 2")
  expect player.screen().contains("medium flame")
  player.press("{key}\r2 ")
  expect player.screen().contains("{flame} flame")
}

test "at breakfast, 1, 2, 3 and Tab do nothing, and there's no money" {
  var player = Player.new(), control = Player.new()
  digit = each("1", "2", "3")
  for keys in ["", " ", "\r", " "] {
    player.press("{keys}{digit}\t", ticks: 3)
    control.press(keys, ticks: 3)
    expect player.screen() == control.screen() and not player.screen().contains("rupee")
    expect player.app.kitchen.griddle == control.app.kitchen.griddle
  }
}

const rush_table_size = (14, 7)

// Returns the three lines under each place at a rush's table, after checking its picture.
fn Player.captions(edit self) -> List<List<Text>> {
  screen = tiles.of_frame(@frame())
  var captions = List<List<Text>>(), last = (0, 0)
  for turn in 0..10 {
    made = @app.kitchen.plates.first_where(plate => plate.order == @app.kitchen.orders[turn])
    leaf = if made is some(plate) { scenes.plate(plate.dosa.cells) } else { scenes.empty_leaf() }
    title = @app.kitchen.orders[turn].dish.title
    corners = tiles.places(screen, tiles.of_picture(leaf, rush_table_size, @medium))
      .filter(((column, row)) => row + 10 <= 24 and column + 15 <= 80)
      .filter(((column, row)) => tiles.words(screen[row + 7][column..][..15]) == title)
    (column, row) = corners.last() else panic("there's no picture above {title}")
    expect (row, column) > last
    last = (row, column)
    captions.push(screen[row + 7..][..3].map(line => tiles.words(line[column..][..15])))
  }

  captions
}

test "whatever is typed in a rush, no text is cut off at 80 by 24" (
  medium: Medium,
  choices: [(u8, u8); 12],
) {
  var player = Player.in_rush()
  player.medium = medium
  for (choice, ticks) in choices {
    events = player.session.active_events()
    player.session.send_event(events[choice % events.size])
    expect not player.screen().contains("…")
    if player.app.screen is :kitchen { cook.wait(edit player.app.kitchen, ticks) }
    expect not player.screen().contains("…")
  }
}

test "every screen of a rush can be drawn in color at any size" {
  var player = Player.in_rush()
  player.press(each(Text(""), " ", " \r", " \r  \r "))
  if each(true, false) { cook.wait(edit player.app.kitchen, 3000) }
  player.medium = :true_color
  for size in [(0, 0), (1, 1), (80, 24), (81, 25), (80, 200), (500, 24), (300, 90)] {
    player.session.resize(size)
    expect player.screen().contains("▀") == (size.0 >= 80)
    if size.0 >= 80 { expect not player.screen().contains("…") }
  }
}

fn Player.spiral_and_serve(edit self) {
  @spiral()
  @wait(240)
  @press("\r")
}

test "after a bin, the same order gets the dosa that it would have had anyway" {
  var player = Player.new(), control = Player.new()
  player.press("s b")
  control.press("s")
  screen = player.screen()
  expect screen.contains("order 1 of 6") and screen.contains("score 0")
  expect screen == control.screen()
  player.spiral_and_serve()
  control.spiral_and_serve()
  plate = player.app.kitchen.plates[0]
  expect plate.measures is Measures { diameter: 27, shade: 51, .. }
  expect plate.dosa.cells == control.app.kitchen.plates[0].dosa.cells
}

// Returns the symbols in the griddle's picture.
fn Player.griddle_symbols(edit self) -> Text {
  tiles.of_frame(@frame())[1..23].map(row => tiles.words(row[..45])).join("")
}

test "B bins a torn dosa, lifted or lowered, and the next starts afresh at the same pressure" {
  var player = Player.new()
  player.press("sss {right.repeat(3)}")
  player.wait(150)
  if each(true, false) { player.press(" ") }
  expect cook.torn_area(player.app.kitchen) == 48 and player.griddle_symbols().contains("x")
  player.press("B")
  expect Set.of(player.griddle_symbols().char_list()) == Set.of([' ', '.', '\''])
  expect player.screen().contains("Pressure ███████████████ hard")
  player.press(" ")
  ladle = player.app.kitchen.ladle
  expect ladle.position() == (0.0, 0.0) and not ladle.is_lifted and ladle.pressure == :hard
  player.press("\r")
  plate = player.app.kitchen.plates[0]
  expect plate.turn == 0
    and plate.measures is Measures { diameter: 15, raw: 100, torn_spots: 0, .. }
}

test "the pressure can be changed after a bin, but the reach can't" {
  var player = Player.new()
  player.press("ss {right}bw{right} ", ticks: 10)
  expect player.app.kitchen.ladle.pressure == :steady and player.app.kitchen.ladle.reach_cm() == 0.0
}

test "a bin in a rush keeps the queue, the choice, the flame and the takings" {
  var player = Player.in_rush()
  player.press("3 ")
  player.wait(100)
  player.press("b")
  expect player.shown_queue() == ">1:36s 2:36s"
  expect player.screen().contains("high flame") and player.screen().contains("takings 0 rupees")
  player.wait(25)
  player.press("\t")
  expect player.shown_queue() == "1:35s >2:35s"
}

test "b does nothing before the pour, in a pause, on a small terminal or with a plate on show" {
  var player = Player.new()
  for (before, after) in [("s", ""), (" p", "p"), ("\r", " ")] {
    player.press(before)
    screen = player.screen()
    player.press("bB")
    expect player.screen() == screen
    player.press(after)
  }

  player.press(" ")
  cooking = player.screen()
  for (size, keys) in [((79, 24), "bB"), ((80, 24), "")] {
    player.session.resize(size)
    player.press(keys)
  }

  expect player.screen() == cooking
  player.press("\r " + " \r ".repeat(4) + "b")
  expect player.screen().contains("new breakfast") and not player.screen().contains("bin")
}

test "a rush pays for the dosa after a bin as usual, and its table counts the bin" {
  var player = Player.in_rush([:kal, :plain])
  player.press("\ts b")
  player.spiral_and_serve()
  card = player.screen()
  expect card.contains("99 points")
  expect card.contains("Payment  50 rupees") and card.contains("Tip      25 rupees")
  player.press(" ")
  player.wait(3000)
  for medium in Medium.all {
    player.medium = medium
    (screen, captions) = (player.screen(), player.captions())
    expect captions[1] == ["Plain dosa", "★★★ 99", "50 + 25 tip"]
    expect captions.count(caption => caption[1] == "left") == 9
    expect screen.contains("takings 75 rupees") and screen.contains(" 1 in the bin")
    expect not screen.contains("…")
  }
}

// At breakfast, the line about the bin takes a row from each plate.
const table_size_with_bin = (16, 8)

test "a breakfast's table counts that game's bin, and no other's" {
  var player = Player.new()
  player.press(" b b" + " \r ".repeat(5) + " bb \r ")
  screen = player.screen()
  expect screen.contains(" 3 in the bin")
    and screen.count("☆☆☆ 0") == 6
    and not screen.contains("…")
  for order in player.app.kitchen.orders { expect screen.contains(order.dish.title) }
  expect player.places_of(Dosa.pour(), table_size_with_bin).size == 6
  player.press("n" + " \r ".repeat(6))
  expect player.screen().contains("new breakfast") and not player.screen().contains("bin")
}

test "r works again after a bin, and the rush starts with an empty bin" {
  var player = Player.new()
  player.press(" b")
  expect player.screen().contains("r rush hour")
  player.press("r")
  expect player.shown_queue() == ">1:40s 2:40s"
  player.wait(3000)
  expect player.screen().contains("the rush is over") and not player.screen().contains("bin")
}

test "on hot iron, the ladle is red for half a second before it tears" {
  (keys, taps, tearing_tick) = each(("sss ", 0, 48), ("2ss ", 4, 55))
  var player = Player.in_rush()
  player.press("3")
  player.wait(900)
  player.press(keys, ticks: 11)
  for _ in 0..taps { player.press(right, ticks: 5) }
  player.wait(tearing_tick - 14 - 11 - 5 * taps)
  for _ in 0..13 {
    player.wait(1)
    expect player.griddle_symbols().contains("!") and player.screen().contains("It's dragging!")
    expect cook.torn_area(player.app.kitchen) == 0
  }

  player.wait(1)
  expect cook.torn_area(player.app.kitchen) > 0
}

// Returns the cue, with its lines joined. It's all that's below the gauges in a rush.
fn Player.cue(edit self) -> Text {
  tiles.of_frame(@frame())[19..23].map(row => tiles.words(row[45..])).join(" ").trim()
}

const too_light = "Too light. This size wants firm pressure."
const keep_tapping = "Keep tapping → to widen."

// Plays these ticks of a large spiral, counted from the pour.
fn Player.large_spiral(edit self, from: Int, to: Int) {
  for tick in from..to {
    is_tap = 10 <= tick < 10 + 13 * 8 and (tick - 10) % 8 == 0
    @press(if is_tap { right } else { "" }, ticks: 1)
  }
}

test "the cue says when the pressure is too light, in time to save the dosa" {
  var player = Player.in_rush([:masala])
  player.press(" ")
  expect player.cue() == too_light
  player.large_spiral(0, 25)
  player.press(down)
  expect player.cue() == too_light
  player.press(down)
  expect player.cue() == keep_tapping
  player.large_spiral(25, 144)
  player.press(" ")
  player.wait(180)
  player.press("\r")
  plate = player.app.kitchen.plates[0]
  expect plate.measures is Measures { diameter: 31, shade: 50, .. } and plate.points() == 98
}

test "a spiral that's too light hasn't outrun the batter" {
  var player = Player.in_rush([:masala])
  player.press(" ")
  player.large_spiral(0, 144)
  expect player.screen().contains(" 23/32 cm") and player.cue() == too_light
  player.press(" ")
  expect player.cue() == "Let it cook."
}

test "the cue doesn't ask for a pressure that would tear" {
  var player = Player.in_rush([:masala])
  player.press(" ")
  player.wait(110)
  expect player.cue() == keep_tapping
}

test "the cue names the pressure of the size that was ordered" {
  (dish, words) = each(
    (Dish.kal, keep_tapping),
    (:plain, "Too light. This size wants steady pressure."),
    (:paper, "Too light. This size wants hard pressure."),
  )

  var player = Player.in_rush([dish])
  player.press(" ")
  expect player.cue() == words
}

test "in a rush, q pauses, and then quits" {
  var player = Player.in_rush()
  player.press(" ")
  player.wait(50)
  before = cook.dosa_in(player.app.kitchen).cells
  player.press("q")
  expect not player.session.has_quit() and player.screen().contains("Paused")
  player.wait(100)
  player.press("p")
  expect cook.dosa_in(player.app.kitchen).cells == before and player.shown_queue() == ">1:38s 2:38s"
  player.press("Q")
  expect not player.session.has_quit()
  player.press("q")
  expect player.session.has_quit()
}

test "q quits at once from a pause, a plate, the table or a closer look" {
  var player = Player.new()
  table_keys = " \r ".repeat(6)
  player.press(each(Text("p"), " \r", "r \r", table_keys, table_keys + "\r"))
  player.press(each("q", "Q"))
  expect player.session.has_quit()
}

test "q quits at once on a terminal that's too small" {
  var player = Player.new()
  player.press(" ")
  player.session.resize(each((79, 24), (80, 23), (1, 1), (0, 0)))
  player.press("q")
  expect player.session.has_quit()
}

type Choices = List<u8> where it.size <= 6

test "whatever has been typed, no single letter ends the program while time is running" (
  is_rush: Bool,
  served: PlateCount,
  choices: Choices,
) {
  var player = if is_rush { Player.in_rush() } else { Player.new() }
  player.press(" \r ".repeat(served))
  for choice in choices {
    events = player.session.active_events()
    player.session.send_event(events[choice % events.size])
    _ = player.screen()
    if player.session.has_quit() { return }
  }

  // The screen has a timer only while time is running.
  if player.session.next_timeout() is none { return }
  for letter in "abcdefghijklmnopqrstuvwxyzABCDEFGHIJKLMNOPQRSTUVWXYZ".chars {
    var slipped = copy player
    slipped.press("{letter}")
    expect not slipped.session.has_quit()
  }
}
