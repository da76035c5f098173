// What the screen shows, and what each key does.
import extra/term_ui as ui
import extra/tui { Key, Style }
import ./app { App }
import ./griddle { Flame }
import ./heat
import ./kitchen { Kitchen, Plate }
import ./ladle { Adjustment }
import ./orders { Customer, customers_at_breakfast }
import ./picture { Medium, Picture }
import ./scenes
import ./sidebar
import ./styles
import ./verdict

const min_columns = 80
const min_rows = 24
const sidebar_columns = 33
const gutter = 2

// At its smallest a picture has a pixel for each spot, and at its largest it has four.
const min_picture_columns = 43
const max_picture_columns = 2 * min_picture_columns

// This runs again after every key or timer, so it changes the state only inside a handler. Keeping
// time is the exception, since it has to come before each key and does no harm if it's repeated.
pub fn show(edit app: App, medium: Medium) {
  ui.with_size((columns, rows) => {
    fits_terminal = columns >= min_columns and rows >= min_rows
    app.keep_time(ui.elapsed(), fits_terminal)
    if fits_terminal {
      page(edit app, medium)
    } else {
      ui.text(
        "The game is paused until the terminal is at least {min_columns} by {min_rows}. Press q to quit."
      )
    }

    if is_letter_pressed('q') {
      if app.is_time_running() { app.screen = :paused } else { ui.quit() }
    }
  })
}

fn page(edit app: App, medium: Medium) {
  ui.column(height: :fill, padding: (1, 0), style: styles.page, () => {
    title_bar(app)
    match app.screen {
      :kitchen => match app.kitchen.stage {
        :waiting => waiting_screen(edit app, medium)
        :cooking(_) => cooking_screen(edit app, medium)
        :served => served_screen(edit app, medium)
      }
      :paused => paused_screen(edit app, medium)
      :summary => summary_screen(edit app, medium)
      :close_up => close_up_screen(edit app, medium)
    }
  })
}

fn title_bar(app: App) {
  ui.row(height: :fixed(1), gap: 2, () => {
    ui.label("One Good Spiral", style: styles.heading)
    match app.kitchen.game {
      :breakfast => breakfast_status(app.kitchen)
      :rush(_) => rush_status(app)
    }
  })
}

fn breakfast_status(kitchen: Kitchen) {
  stars = kitchen.plates.sum(plate => plate.stars())
  progress = if not kitchen.is_finished() and kitchen.customer() is some(customer) {
    "order {customer + 1} of {customers_at_breakfast}"
  } else {
    "breakfast is served"
  }

  ui.label(progress, style: styles.quiet)
  ui.spacer()
  ui.label("★ {stars} of {customers_at_breakfast * verdict.max_stars}", style: styles.heading)
  ui.label("score {kitchen.plates.sum(plate => plate.points())}")
}

fn rush_status(app: App) {
  kitchen = app.kitchen
  is_over = app.screen is :summary | :close_up
  ui.label(if is_over { "the rush is over" } else { "rush hour" }, style: styles.quiet)
  ui.spacer()
  if not is_over and kitchen.stage is not :served {
    ui.label("{kitchen.griddle.flame.name} flame (1 2 3)")
  }

  ui.label("takings {sidebar.rupees(kitchen.takings())}", style: styles.heading)
  if is_over { ui.label("best {sidebar.rupees(app.best_takings)}") }
}

fn waiting_screen(edit app: App, medium: Medium) {
  live_griddle(edit app, medium)
  if app.kitchen.game is :rush(_) {
    pouring = if app.kitchen.order() is none { "" } else { "Space pour   Tab choose   " }
    key_line("{pouring}↓ press  ↑ ease   1 2 3 flame   p pause")
    if ui.is_pressed(:tab) { app.kitchen.choose_next() }
  } else if app.kitchen.plates.is_empty() {
    key_line("Space pour   ↓ press  ↑ ease   p pause   r rush hour")
    if is_letter_pressed('r') { app.start_rush() }
  } else {
    key_line("Space pour   ↓ press  ↑ ease   p pause")
  }

  if ui.is_pressed(:char(' ')) { app.kitchen.pour() }
}

fn cooking_screen(edit app: App, medium: Medium) {
  live_griddle(edit app, medium)
  space = if app.kitchen.ladle.is_lifted { "lower" } else { "lift" }
  key_line("→ out  ← in  ↓ press  ↑ ease  Space {space}  Enter serve  b bin  p pause", gap: 2)
  if ui.is_pressed(:char(' ')) { app.kitchen.adjust(:lift_or_lower) }
  if ui.is_pressed(:enter) { app.kitchen.serve() }
  if is_letter_pressed('b') { app.kitchen.bin() }
}

fn paused_screen(edit app: App, medium: Medium) {
  griddle(app.kitchen, medium)
  ui.label("Paused. Press p to go on, or q to quit.", style: styles.heading, align: :center)
  if is_letter_pressed('p') { app.screen = :kitchen }
}

fn served_screen(edit app: App, medium: Medium) {
  reviewed_plate(app.kitchen.plates[app.kitchen.plates.size - 1], medium)
  key_line(if app.kitchen.is_finished() { "Space see the table" } else { "Space next order" })
  if ui.is_pressed(:char(' ')) { app.go_on() }
}

const plate_rows = 2

// The columns that a row of plates leaves for the gaps between them.
const table_margin = 6

// Each place is at least as wide as the longest name of a dish.
const caption_columns = 15

fn summary_screen(edit app: App, medium: Medium) {
  count = app.kitchen.orders.size
  per_row = count / plate_rows
  caption_rows = match app.kitchen.game {
    :breakfast => 2
    :rush(_) => 3  // The third is for the payment.
  }

  ui.with_size((columns, rows) => {
    height = max(min((columns - table_margin) / per_row / 2, rows / plate_rows - caption_rows), 0)
    ui.spacer()
    for first in [0, per_row] {
      ui.row(height: :fixed(height + caption_rows), () => {
        for customer in first..first + per_row {
          ui.spacer()
          place(app.kitchen, customer, customer == app.selected_customer, height, medium)
        }

        ui.spacer()
      })
    }

    ui.spacer()
  })

  if app.kitchen.binned > 0 { ui.label("{app.kitchen.binned} in the bin", align: :center) }
  key_line("← → choose   Enter look closer   n new breakfast   r rush hour")
  if ui.is_pressed(:left) or is_letter_pressed('a') { app.move_selection(-1) }
  if ui.is_pressed(:right) or is_letter_pressed('d') { app.move_selection(1) }
  if app.kitchen.plate_for(app.selected_customer) is not none and ui.is_pressed(:enter) {
    app.screen = :close_up
  }

  if is_letter_pressed('n') { app.start_breakfast() }
  if is_letter_pressed('r') { app.start_rush() }
}

// One customer's place at the table, which has an empty leaf if they left.
fn place(kitchen: Kitchen, customer: Customer, is_selected: Bool, rows: Size, medium: Medium) {
  served = kitchen.plate_for(customer)
  title_style = Style { ..styles.page, reverse: is_selected }
  ui.column(width: :fixed(max(2 * rows, caption_columns)), () => {
    ui.row(height: :fixed(rows), () => ui.canvas(width: :fixed(2 * rows), (edit frame) => {
      leaf = if served is some(plate) {
        scenes.plate(plate.dosa.cells)
      } else {
        scenes.empty_leaf()
      }

      leaf.draw(edit frame, medium)
    }))

    ui.label(kitchen.orders[customer].dish.title, style: title_style, align: :center)
    plate = served else return ui.label("left", style: styles.alert, align: :center)
    ui.label("{sidebar.stars(plate)} {plate.points()}", style: styles.heading, align: :center)
    paid = plate.payment else return
    amount = if paid.tip > 0 { "{paid.bill} + {paid.tip} tip" } else { sidebar.rupees(paid.bill) }
    ui.label(amount, align: :center)
  })
}

fn close_up_screen(edit app: App, medium: Medium) {
  plate = app.kitchen.plate_for(app.selected_customer) else panic("the leaf is empty")
  reviewed_plate(plate, medium)
  key_line("Space back to the table")
  if ui.is_pressed(:char(' ')) or ui.is_pressed(:escape) { app.screen = :summary }
}

fn reviewed_plate(plate: Plate, medium: Medium) {
  picture_beside(() => scenes.plate(plate.dosa.cells), medium, () => sidebar.review(plate))
}

const ladle_keys: List<(Key, Char, Adjustment)> = [
  (:right, 'd', :widen),
  (:left, 'a', :narrow),
  (:down, 's', :press_harder),
  (:up, 'w', :ease_off),
]

const flame_keys: List<(Char, Flame)> = [('1', :low), ('2', :medium), ('3', :high)]

fn live_griddle(edit app: App, medium: Medium) {
  griddle(app.kitchen, medium)
  _ = ui.every("tick", heat.tick)  // This runs the view again, which keeps time.
  if is_letter_pressed('p') { app.screen = :paused }
  for (arrow, letter, adjustment) in ladle_keys {
    if ui.is_pressed(arrow) or is_letter_pressed(letter) { app.kitchen.adjust(adjustment) }
  }

  for (digit, flame) in flame_keys {
    if ui.is_pressed(:char(digit)) { app.kitchen.set_flame(flame) }
  }
}

fn griddle(kitchen: Kitchen, medium: Medium) {
  picture_beside(() => scenes.griddle(kitchen), medium, () => sidebar.at_griddle(kitchen))
}

// Centers the largest picture that fits, with a column of text on its right.
fn picture_beside(paint: fn() -> Picture, medium: Medium, text: fn()) {
  ui.with_size((columns, rows) => {
    room = min(columns - gutter - sidebar_columns, 2 * rows)
    width = room.clamp(min_picture_columns, max_picture_columns)
    ui.spacer()
    ui.row(height: :fixed(width.ceil_div(2)), () => {
      ui.spacer()
      ui.canvas(width: :fixed(width), (edit frame) => paint().draw(edit frame, medium))
      ui.label("", width: :fixed(gutter))
      ui.column(width: :fixed(sidebar_columns), gap: 1, padding: (0, 1), text)
      ui.spacer()
    })

    ui.spacer()
  })
}

fn key_line(keys: Str, gap: Size = 3) {
  ui.label("{keys}{" ".repeat(gap)}q quit", style: styles.quiet, align: :center)
}

// A letter works with Caps Lock on, too.
fn is_letter_pressed(letter: Char) -> Bool {
  ui.is_pressed(:char(letter)) or ui.is_pressed(:char(letter.upper_ascii()))
}
