// All that the program remembers: the game in progress, the best rush, and which screen is showing.
// Every change of screen is here, and controls.stet says which key asks for it.
import random
import ./kitchen { Kitchen }
import ./orders { Customer }
import ./stopwatch { Stopwatch }

// After a game, `table` shows every plate and `close_up` shows the selected one.
pub type Screen = kitchen | paused | table | close_up

pub type App {
  pub kitchen: Kitchen,
  pub readonly screen: Screen = :kitchen,
  pub readonly selected_customer: Customer = 0,
  // The most that any finished rush has taken.
  pub readonly best_takings: Int = 0,
  stopwatch: Stopwatch = Stopwatch.new(),
  rng: random.Rng,
}

// The program starts with a breakfast.
pub fn App.new(seed: Int) -> App {
  var rng = random.new(seed)
  kitchen = Kitchen.breakfast(orders.breakfast(edit rng))
  App { kitchen, rng }
}

// Brings the kitchen up to `now`. Time then passes until the next call only if the griddle is in
// play, so call this again after anything that could change that.
pub fn App.keep_time(edit self, now: Duration, fits_terminal: Bool) {
  for _ in 0..@stopwatch.read(now) { @kitchen.tick() }
  is_in_play = @screen is :kitchen and @kitchen.stage is not :served and not @kitchen.is_finished()
  @stopwatch.is_running = fits_terminal and is_in_play
}

pub fn App.is_time_running(self) -> Bool { @stopwatch.is_running }

pub fn App.pause(edit self) { @screen = :paused }

pub fn App.resume(edit self) { @screen = :kitchen }

// Moves on from the plate that has just been served.
pub fn App.go_on(edit self) {
  if @kitchen.is_finished() { @show_table() } else { @kitchen.take_next_order() }
}

// This is the only change of screen that takes no key. If a rush ends because its last customer has
// left, there's no plate to move on from.
pub fn App.show_table_if_everyone_has_gone(edit self) {
  if @screen is :kitchen and @kitchen.stage is :waiting and @kitchen.is_finished() { @show_table() }
}

pub fn App.show_table(edit self) {
  @screen = :table
  @best_takings = max(@best_takings, @kitchen.takings())
}

// An empty leaf has no closer look.
pub fn App.look_closer(edit self) {
  if @kitchen.plate_for(@selected_customer) is not none { @screen = :close_up }
}

pub fn App.move_selection(edit self, places: Int) {
  @selected_customer = (@selected_customer + places).floor_mod(@kitchen.orders.size)
}

pub fn App.start_breakfast(edit self) { @start(Kitchen.breakfast(orders.breakfast(edit @rng))) }

pub fn App.start_rush(edit self) { @start(Kitchen.rush_hour(orders.rush_hour(edit @rng))) }

// Of the last game, the player sees only the best takings again.
fn App.start(edit self, take kitchen: Kitchen) {
  self = App { kitchen, best_takings: @best_takings, rng: @rng }
}
