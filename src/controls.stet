// What each key does, on each screen.
import extra/term_ui as ui
import extra/tui { Key }
import ./app { App }
import ./griddle { Flame }
import ./kitchen { Kitchen }
import ./ladle { Adjustment }

pub fn handle_keys(edit app: App, fits_terminal: Bool) {
  pause_or_quit(edit app)
  if not fits_terminal { return }
  match app.screen {
    :kitchen => match app.kitchen.stage {
      :waiting => waiting_keys(edit app)
      :cooking(_) => cooking_keys(edit app.kitchen)
      :served => if is_space_pressed() { app.go_on() }
    }
    :paused => if is_letter_pressed('p') { app.resume() }
    :table => table_keys(edit app)
    :close_up => if is_space_pressed() or ui.is_pressed(:escape) { app.show_table() }
  }
}

// q is next to the keys that steer, so while time is running it only pauses.
fn pause_or_quit(edit app: App) {
  if app.is_time_running() {
    if is_letter_pressed('p') or is_letter_pressed('q') { app.pause() }
  } else if is_letter_pressed('q') {
    ui.quit()
  }
}

fn waiting_keys(edit app: App) {
  ladle_and_flame_keys(edit app.kitchen)
  if is_space_pressed() { app.kitchen.pour() }
  if app.kitchen.game is :rush(_) and ui.is_pressed(:tab) { app.kitchen.choose_next() }
  if app.kitchen.is_at_start_of_breakfast() and is_letter_pressed('r') { app.start_rush() }
}

fn cooking_keys(edit kitchen: Kitchen) {
  ladle_and_flame_keys(edit kitchen)
  if is_space_pressed() { kitchen.adjust(:lift_or_lower) }
  if ui.is_pressed(:enter) { kitchen.serve() }
  if is_letter_pressed('b') { kitchen.bin() }
}

const ladle_keys: List<(Key, Char, Adjustment)> = [
  (:right, 'd', :widen),
  (:left, 'a', :narrow),
  (:down, 's', :press_harder),
  (:up, 'w', :ease_off),
]

const flame_keys: List<(Char, Flame)> = [('1', :low), ('2', :medium), ('3', :high)]

// The kitchen ignores those that don't apply, such as the flame's at breakfast.
fn ladle_and_flame_keys(edit kitchen: Kitchen) {
  for (arrow, letter, adjustment) in ladle_keys {
    if ui.is_pressed(arrow) or is_letter_pressed(letter) { kitchen.adjust(adjustment) }
  }

  for (digit, flame) in flame_keys {
    if ui.is_pressed(:char(digit)) { kitchen.set_flame(flame) }
  }
}

fn table_keys(edit app: App) {
  if ui.is_pressed(:left) or is_letter_pressed('a') { app.move_selection(-1) }
  if ui.is_pressed(:right) or is_letter_pressed('d') { app.move_selection(1) }
  if ui.is_pressed(:enter) { app.look_closer() }
  if is_letter_pressed('n') { app.start_breakfast() }
  if is_letter_pressed('r') { app.start_rush() }
}

fn is_space_pressed() -> Bool { ui.is_pressed(:char(' ')) }

// A letter works with Caps Lock on, too.
fn is_letter_pressed(letter: Char) -> Bool {
  ui.is_pressed(:char(letter)) or ui.is_pressed(:char(letter.upper_ascii()))
}
