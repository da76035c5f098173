// What each screen shows. controls.stet says what the keys do.
import extra/term_ui as ui
import extra/tui { Style }
import ./app { App }
import ./controls
import ./heat
import ./kitchen { Kitchen, Plate }
import ./orders { Customer, customers_at_breakfast }
import ./picture { Medium, Picture }
import ./scenes
import ./sidebar
import ./styles
import ./verdict

const min_columns = 80
const min_rows = 24
const sidebar_columns = 33
const gutter = 2

// At its smallest a picture has a pixel for each spot, and at its largest it has four.
const min_picture_columns = 43
const max_picture_columns = 2 * min_picture_columns

// Catches up with the clock, draws the screen and handles any key. This runs several times for each
// key or timer, so the catching up has to do no harm if it's repeated.
pub fn show(edit app: App, medium: Medium) {
  ui.with_size((columns, rows) => {
    fits_terminal = columns >= min_columns and rows >= min_rows
    app.keep_time(ui.elapsed(), fits_terminal)
    app.show_table_if_everyone_has_gone()

    // The timer only makes this run again, so that it keeps time.
    if app.is_time_running() { _ = ui.every("tick", heat.tick) }

    if fits_terminal {
      page(app, medium)
    } else {
      ui.text(
        "The game is paused until the terminal is at least {min_columns} by {min_rows}. Press q to quit."
      )
    }

    controls.handle_keys(edit app, fits_terminal)
  })
}

fn page(app: App, medium: Medium) {
  ui.column(height: :fill, padding: (1, 0), style: styles.page, () => {
    title_bar(app)
    match app.screen {
      :kitchen => match app.kitchen.stage {
        :waiting => waiting_screen(app.kitchen, medium)
        :cooking(_) => cooking_screen(app.kitchen, medium)
        :served => served_screen(app.kitchen, medium)
      }
      :paused => paused_screen(app.kitchen, medium)
      :table => table_screen(app, medium)
      :close_up => close_up_screen(app, medium)
    }
  })
}

fn title_bar(app: App) {
  ui.row(height: :fixed(1), gap: 2, () => {
    ui.label("One Good Spiral", style: styles.heading)
    match app.kitchen.game {
      :breakfast => breakfast_status(app.kitchen)
      :rush(_) => rush_status(app)
    }
  })
}

fn breakfast_status(kitchen: Kitchen) {
  stars = kitchen.plates.sum(plate => plate.stars())
  progress = if not kitchen.is_finished() and kitchen.customer() is some(customer) {
    "order {customer + 1} of {customers_at_breakfast}"
  } else {
    "breakfast is served"
  }

  ui.label(progress, style: styles.quiet)
  ui.spacer()
  ui.label("★ {stars} of {customers_at_breakfast * verdict.max_stars}", style: styles.heading)
  ui.label("score {kitchen.plates.sum(plate => plate.points())}")
}

fn rush_status(app: App) {
  kitchen = app.kitchen
  is_over = app.screen is :table | :close_up
  ui.label(if is_over { "the rush is over" } else { "rush hour" }, style: styles.quiet)
  ui.spacer()
  if not is_over and kitchen.stage is not :served {
    ui.label("{kitchen.griddle.flame.name} flame (1 2 3)")
  }

  ui.label("takings {sidebar.rupees(kitchen.takings())}", style: styles.heading)
  if is_over { ui.label("best {sidebar.rupees(app.best_takings)}") }
}

fn waiting_screen(kitchen: Kitchen, medium: Medium) {
  griddle(kitchen, medium)
  match kitchen.game {
    :breakfast => {
      rush = if kitchen.is_at_start_of_breakfast() { "   r rush hour" } else { "" }
      key_line("Space pour   ↓ press  ↑ ease   p pause{rush}")
    }
    :rush(_) => {
      pouring = if kitchen.customer() is none { "" } else { "Space pour   Tab choose   " }
      key_line("{pouring}↓ press  ↑ ease   1 2 3 flame   p pause")
    }
  }
}

fn cooking_screen(kitchen: Kitchen, medium: Medium) {
  griddle(kitchen, medium)
  space = if kitchen.ladle.is_lifted { "lower" } else { "lift" }

  // This line only just fits in 80 columns, so its gaps are narrower than the other lines'.
  key_line("→ out  ← in  ↓ press  ↑ ease  Space {space}  Enter serve  b bin  p pause", gap: 2)
}

fn paused_screen(kitchen: Kitchen, medium: Medium) {
  griddle(kitchen, medium)
  ui.label("Paused. Press p to go on, or q to quit.", style: styles.heading, align: :center)
}

fn served_screen(kitchen: Kitchen, medium: Medium) {
  reviewed_plate(kitchen.plates[kitchen.plates.size - 1], medium)
  key_line(if kitchen.is_finished() { "Space see the table" } else { "Space next order" })
}

const plate_rows = 2

// The columns that a row of plates leaves for the gaps between them.
const table_margin = 6

// Each place is at least as wide as the longest name of a dish.
const caption_columns = 15

fn table_screen(app: App, medium: Medium) {
  count = app.kitchen.orders.size
  per_row = count / plate_rows
  caption_rows = match app.kitchen.game {
    :breakfast => 2
    :rush(_) => 3  // The third is for the payment.
  }

  ui.with_size((columns, rows) => {
    height = max(min((columns - table_margin) / per_row / 2, rows / plate_rows - caption_rows), 0)
    ui.spacer()
    for first in [0, per_row] {
      ui.row(height: :fixed(height + caption_rows), () => {
        for customer in first..first + per_row {
          ui.spacer()
          place(app.kitchen, customer, customer == app.selected_customer, height, medium)
        }

        ui.spacer()
      })
    }

    ui.spacer()
  })

  if app.kitchen.binned > 0 { ui.label("{app.kitchen.binned} in the bin", align: :center) }
  key_line("← → choose   Enter look closer   n new breakfast   r rush hour")
}

// One customer's place at the table, which has an empty leaf if they left.
fn place(kitchen: Kitchen, customer: Customer, is_selected: Bool, rows: Size, medium: Medium) {
  served = kitchen.plate_for(customer)
  title_style = Style { ..styles.page, reverse: is_selected }
  ui.column(width: :fixed(max(2 * rows, caption_columns)), () => {
    ui.row(height: :fixed(rows), () => ui.canvas(width: :fixed(2 * rows), (edit frame) => {
      leaf = if served is some(plate) {
        scenes.plate(plate.dosa.cells)
      } else {
        scenes.empty_leaf()
      }

      leaf.draw(edit frame, medium)
    }))

    ui.label(kitchen.orders[customer].dish.title, style: title_style, align: :center)
    plate = served else return ui.label("left", style: styles.alert, align: :center)
    ui.label("{sidebar.stars(plate)} {plate.points()}", style: styles.heading, align: :center)
    paid = plate.payment else return
    amount = if paid.tip > 0 { "{paid.bill} + {paid.tip} tip" } else { sidebar.rupees(paid.bill) }
    ui.label(amount, align: :center)
  })
}

fn close_up_screen(app: App, medium: Medium) {
  plate = app.kitchen.plate_for(app.selected_customer) else panic("the leaf is empty")
  reviewed_plate(plate, medium)
  key_line("Space back to the table")
}

fn reviewed_plate(plate: Plate, medium: Medium) {
  picture_beside(() => scenes.plate(plate.dosa.cells), medium, () => sidebar.review(plate))
}

fn griddle(kitchen: Kitchen, medium: Medium) {
  picture_beside(() => scenes.griddle(kitchen), medium, () => sidebar.at_griddle(kitchen))
}

// Centers the largest picture that fits, with a column of text on its right.
fn picture_beside(paint: fn() -> Picture, medium: Medium, text: fn()) {
  ui.with_size((columns, rows) => {
    room = min(columns - gutter - sidebar_columns, 2 * rows)
    width = room.clamp(min_picture_columns, max_picture_columns)
    ui.spacer()
    ui.row(height: :fixed(width.ceil_div(2)), () => {
      ui.spacer()
      ui.canvas(width: :fixed(width), (edit frame) => paint().draw(edit frame, medium))
      ui.label("", width: :fixed(gutter))
      ui.column(width: :fixed(sidebar_columns), gap: 1, padding: (0, 1), text)
      ui.spacer()
    })

    ui.spacer()
  })
}

// `gap` is the space before "q quit", which matches that between the other keys.
fn key_line(keys: Str, gap: Size = 3) {
  ui.label("{keys}{" ".repeat(gap)}q quit", style: styles.quiet, align: :center)
}
