// A player for the tests in this folder, who presses keys and reads the screen with no terminal.
import extra/term_ui as ui
import extra/tui { Frame }
import /src/app { App }
import /src/cook
import /src/dosa { Dosa }
import /src/heat { tick, ticks_per_second }
import /src/ladle { Pressure }
import /src/orders { Dish, Width }
import /src/picture { Medium }
import /src/view

// What a player means by a key. A test that's about the key itself calls `press` instead.
pub table Action  | key: Str {
  pour            | " "
  lift            | " "
  lower           | " "
  widen           | "\x1b[C"
  narrow          | "\x1b[D"
  press_harder    | "\x1b[B"
  ease_off        | "\x1b[A"
  serve           | "\r"
  bin             | "b"
  go_on           | " "
  pause           | "p"
  resume          | "p"
  choose_next     | "\t"
  low_flame       | "1"
  medium_flame    | "2"
  high_flame      | "3"
  select_next     | "\x1b[C"
  select_previous | "\x1b[D"
  look_closer     | "\r"
  go_back         | " "
  start_breakfast | "n"
  start_rush      | "r"
}

pub fn keys_for(actions: [Action]) -> Text { actions.map(action => action.key).join("") }

pub data Player { app: App, session: ui.Session, medium: Medium = :symbols }

pub fn Player.at_breakfast() -> Player {
  var player = Player { app: App.new(1), session: ui.Session.new((80, 24)) }
  _ = player.frame()  // The clock starts with the first frame.
  player
}

// Starts a rush in which the customers order these dishes first.
pub fn Player.in_rush(first: [Dish] = []) -> Player {
  var player = Player.at_breakfast()
  player.play([:start_rush])
  player.app.kitchen = cook.new_rush(first)
  _ = player.frame()
  player
}

// Runs the view, which catches up with the clock and handles any keys that are waiting.
pub fn Player.frame(edit self) -> Frame {
  @session.render((edit provider) => with ui.View = edit provider { view.show(edit @app, @medium) })
}

pub fn Player.screen(edit self) -> Text { @frame().text() }

// Keys take no time. Only `wait` lets any pass.
pub fn Player.press(edit self, keys: Str) {
  @session.send_keys(keys)
  _ = @frame()
}

pub fn Player.play(edit self, actions: [Action]) { @press(keys_for(actions)) }

// Presses one of the keys that the screen is listening for.
pub fn Player.press_any(edit self, choice: u8) {
  events = @session.active_events()
  @session.send_event(events[choice % events.size])
  _ = @frame()
}

pub fn Player.resize(edit self, size: (Int, Int)) {
  @session.resize(size)
  _ = @frame()
}

// Draws a frame after each second, since the game counts any longer gap as one.
pub fn Player.wait(edit self, ticks: Int) {
  for done in 0..ticks by ticks_per_second {
    @session.advance(tick * min(ticks - done, ticks_per_second))
    _ = @frame()
  }
}

// Presses harder until the pressure is at least this.
pub fn Player.press_to(edit self, pressure: Pressure) {
  for _ in Int(@app.kitchen.ladle.pressure)..Int(pressure) { @play([:press_harder]) }
}

// Plays some or all of a `cook.rhythm`, with a frame after each tick.
pub fn Player.follow(edit self, rhythm: [Bool]) {
  for is_tap in rhythm {
    if is_tap { @play([:widen]) }
    @wait(1)
  }
}

// Chooses the pressure, pours, spreads and lifts.
pub fn Player.spiral(edit self, width: Width, beat: Int = 8) {
  @press_to(cook.recipe(width).pressure)
  @play([:pour])
  @follow(cook.rhythm(width, beat))
  @play([:lift])
}

// After its lift, a medium spiral on fresh iron is golden in this many ticks.
pub const golden_ticks = 240

// The last customer leaves this many ticks into a rush.
pub const rush_ticks = 3000

pub type PlateCount = Int where 0 <= it <= 6

// This is the quickest way through some orders. Six of them lead to a breakfast's table.
pub fn Player.serve_puddles(edit self, count: PlateCount) {
  for _ in 0..count { @play([:pour, :serve, :go_on]) }
}

// The ticks between taps for each of breakfast's orders. Some are rushed or slow, so that the marks
// differ.
const beats = [9, 6, 24, 8, 4, 10]

// Has the cook make breakfast's current order, with no frames, and then serves it. Returns the dosa
// as it last lay on the griddle.
pub fn Player.cook_and_serve(edit self) -> Dosa {
  edit kitchen = @app.kitchen
  cook.prepare(edit kitchen, cook.order(kitchen).dish, beats[kitchen.plates.size])
  made = cook.dosa_in(kitchen)
  @play([:serve])
  made
}
