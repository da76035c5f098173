// All that the program remembers: the breakfast in progress, and which screen is showing.
import random
import ./kitchen { Kitchen }
import ./orders { order_count }
import ./stopwatch { Stopwatch }

// After breakfast, `summary` shows every plate and `close_up` shows the selected one.
pub type Screen = kitchen | paused | summary | close_up

pub type App {
  pub kitchen: Kitchen,
  pub screen: Screen = :kitchen,
  pub readonly selected_plate: Size = 0,
  stopwatch: Stopwatch = Stopwatch.new(),
  rng: random.Rng,
}

pub fn App.new(seed: Int) -> App {
  var rng = random.new(seed)
  kitchen = Kitchen.new(edit rng)
  App { kitchen, rng }
}

// Brings the kitchen up to `now`. Time then passes until the next call only if the griddle is in
// play, so call this again after anything that could change that.
pub fn App.keep_time(edit self, now: Duration, fits_terminal: Bool) {
  for _ in 0..@stopwatch.read(now) { @kitchen.tick() }
  @stopwatch.is_running = fits_terminal and @screen is :kitchen and @kitchen.stage is not :served
}

// Moves on from the plate that has just been served.
pub fn App.go_on(edit self) {
  if @kitchen.is_finished() { @screen = :summary } else { @kitchen.take_next_order() }
}

pub fn App.move_selection(edit self, places: Int) {
  @selected_plate = (@selected_plate + places).floor_mod(order_count)
}

pub fn App.start_over(edit self) { self = App.new(@rng.below(Int.max_value())) }
