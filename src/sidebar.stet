// The text beside the picture.
import extra/term_ui as ui
import ./coach { Progress }
import ./gauges
import ./grid
import ./griddle { Flame, Griddle }
import ./heat
import ./kitchen { Kitchen, Plate }
import ./ladle { Pressure }
import ./orders { Dish, Order, customers_in_rush }
import ./payment { Payment }
import ./queue { Queue }
import ./styles
import ./verdict { Fault, max_stars }

pub fn at_griddle(kitchen: Kitchen) {
  match kitchen.game {
    :breakfast => at_breakfast(kitchen)
    :rush(queue) => in_rush(kitchen, queue)
  }
}

fn at_breakfast(kitchen: Kitchen) {
  if kitchen.order() is some(order) { ticket(order) }
  if coach.progress(kitchen) is some(progress) {
    ui.column(gap: 1, () => guidance(progress, kitchen.ladle.pressure))
  } else {
    briefing(kitchen)
    ui.text(
      "Lift the ladle at the ring, before the batter sets and tears. Serve when it has browned."
    )
  }
}

// The queue leaves no room for gaps between the gauges, or for the end of the briefing.
fn in_rush(kitchen: Kitchen, queue: Queue) {
  ui.column(() => {
    customers(queue, kitchen.orders)
    if coach.progress(kitchen) is some(progress) {
      ui.column(() => guidance(progress, kitchen.ladle.pressure))
    } else {
      ui.column(gap: 1, () => briefing(kitchen))
    }
  })
}

fn guidance(progress: Progress, pressure: Pressure) {
  Progress { dish, measures, drag, cue } = progress
  ui.column(() => {
    gauges.pressure(pressure)
    gauges.drag(drag)
  })

  gauges.size(measures, dish.width)
  gauges.browning(measures, dish.crispness)
  ui.text(coach.words(cue), style: if coach.is_urgent(cue) { styles.alert } else { styles.page })
}

// There's always room for the longest queue, so that the gauges below it stay still. That's a row
// for each customer, and a second for the chosen one. A short queue has two rows for everyone.
const queue_rows = customers_in_rush + 1
const impatient_seconds = 10

fn customers(queue: Queue, orders: [Order]) {
  ui.column(height: :fixed(queue_rows), () => {
    if queue.chosen is none { ui.label("Nobody is waiting.", style: styles.quiet) }
    line = queue.line()
    for customer in line {
      (order, is_chosen) = (orders[customer], queue.chosen == customer)
      seconds = queue.seconds_left(customer)
      if is_chosen or 2 * line.size <= queue_rows {
        queued_ticket(title_of(order), seconds, is_chosen)
        queued_wish(order.dish, is_chosen)
      } else {
        queued_ticket(one_line_for(order), seconds, is_chosen)
      }
    }
  })
}

fn queued_ticket(title: Str, seconds: Size, is_chosen: Bool) {
  style = if is_chosen { styles.heading } else { styles.page }
  ui.row(() => {
    ui.label(if is_chosen { ">" } else { "" }, style: style, width: :fixed(2))
    ui.label(title, style: style, width: :fill)
    ui.label("{seconds}s", style: if seconds < impatient_seconds { styles.alert } else { style })
  })
}

fn queued_wish(dish: Dish, is_chosen: Bool) {
  ui.label("  {wish_for(dish)}", style: if is_chosen { styles.page } else { styles.quiet })
}

fn briefing(kitchen: Kitchen) {
  ui.column(() => {
    gauges.pressure(kitchen.ladle.pressure)
    hint = if kitchen.order() is some(order) { pressure_hint(order.dish) } else { "" }
    ui.label(hint, style: styles.quiet)
  })

  ui.column(() => {
    ui.label("The middle is at {kitchen.griddle.iron[grid.center] / heat.degree} °C.")
    ui.text(heat_hint(kitchen.griddle), style: styles.quiet)
  })

  if kitchen.order() is none { return }
  ui.text("Pour, and tap → about three times a second to widen the spiral.")
}

fn pressure_hint(dish: Dish) -> Text { "This size wants {dish.width.pressure.name} pressure." }

fn heat_hint(griddle: Griddle) -> Str {
  middle = griddle.iron[grid.center]
  cool = heat.cool_degrees * heat.degree
  if middle > Flame.medium.middle {
    return "Batter browns fast here, but a wide spiral may tear."
  }

  if middle >= cool { return "On iron this hot, batter sets and browns quickly." }
  if griddle.heat_on_medium(grid.center) < cool {
    "On the cool patch, batter stays wet longer and browns slowly."
  } else {
    "On iron this cool, batter stays wet longer and browns slowly."
  }
}

pub fn review(plate: Plate) {
  ticket(plate.order)
  ui.label("{stars(plate)}  {plate.points()} points", style: styles.heading)
  score_card(plate)
  if plate.payment is some(paid) { receipt(paid) }
  worst = verdict.worst_fault(plate.order.dish, plate.measures)
  ui.column(() => {
    remark = if worst is some(fault) and plate.stars() < max_stars {
      fault.complaint
    } else {
      plate.order.dish.crispness.praise
    }

    ui.text("“{remark}”")
    if worst is some(fault) { ui.text(fault.advice, style: styles.quiet) }
  })
}

pub fn stars(plate: Plate) -> Text {
  "★".repeat(plate.stars()) + "☆".repeat(max_stars - plate.stars())
}

fn score_card(plate: Plate) {
  dosa = plate.measures
  browning = "{dosa.shade}, wanted {plate.order.dish.crispness.shade}"
  pieces = dosa.piece_count.with_noun("piece", "pieces")
  tears = if dosa.torn_spots == 0 { "none" } else { "{dosa.torn_spots} cm², {pieces}" }
  ui.column(() => {
    score_line(plate, "Size", "{dosa.diameter} cm", [:small, :large])
    score_line(plate, "Round", "{dosa.roundness}%", [:lopsided])
    score_line(plate, "Even", "{dosa.evenness}%", [:lumpy])
    score_line(plate, "Browning", browning, [:pale, :dark])
    score_line(plate, "Raw", "{dosa.raw}%", [:raw])
    score_line(plate, "Burnt", "{dosa.burnt}%", [:burnt])
    score_line(plate, "Tears", tears, [:torn])
  })
}

fn score_line(plate: Plate, title: Str, reading: Str, faults: [Fault]) {
  cost = faults.sum(fault => fault.cost(plate.order.dish, plate.measures))
  ui.row(() => {
    ui.label(title, style: styles.quiet, width: :fixed(gauges.title_columns))
    ui.label(reading, width: :fill)
    if cost > 0 { ui.label("-{cost}", style: styles.alert) }
  })
}

fn receipt(paid: Payment) {
  ui.column(() => {
    for (title, amount) in [("Payment", paid.bill), ("Tip", paid.tip)] {
      ui.row(() => {
        ui.label(title, style: styles.quiet, width: :fixed(gauges.title_columns))
        ui.label(rupees(amount))
      })
    }
  })
}

pub fn rupees(amount: Int) -> Text { amount.with_noun("rupee", "rupees") }

fn ticket(order: Order) {
  ui.column(() => {
    ui.label(title_of(order), style: styles.heading)
    ui.label(wish_for(order.dish))
  })
}

fn title_of(order: Order) -> Text { "{order.dish.title} for {order.name}" }

fn wish_for(dish: Dish) -> Text {
  "{dish.width.name} ({dish.width.centimeters} cm) and {dish.crispness.name}"
}

fn one_line_for(order: Order) -> Text {
  "{order.name}: {order.dish.width.name} and {order.dish.crispness.name}"
}
