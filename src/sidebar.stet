// The text beside the picture.
import extra/term_ui as ui
import ./coach
import ./gauges
import ./grid
import ./heat
import ./measure { Measures }
import ./kitchen { Kitchen, Plate }
import ./orders { Dish, Order }
import ./styles
import ./verdict { Fault, max_stars }

pub fn at_griddle(kitchen: Kitchen) {
  order = kitchen.order() else return
  (dish, ladle) = (order.dish, kitchen.ladle)
  ticket(order)
  :cooking(dosa) = kitchen.stage else return briefing(kitchen, dish)
  (measures, drag) = (Measures.of(dosa.cells), dosa.drag(ladle))
  ui.column(() => {
    gauges.pressure(ladle.pressure)
    gauges.drag(drag)
  })

  gauges.size(measures, dish.width)
  gauges.browning(measures, dish.crispness)
  cue = coach.cue(dish, measures, ladle, drag)
  ui.text(cue.words, style: if cue.is_urgent { styles.alert } else { styles.page })
}

fn briefing(kitchen: Kitchen, dish: Dish) {
  degrees = kitchen.griddle.iron[grid.center] / heat.degree
  ui.column(() => {
    gauges.pressure(kitchen.ladle.pressure)
    ui.label("This size wants {dish.width.pressure.name} pressure.", style: styles.quiet)
  })

  ui.column(() => {
    ui.label("The middle is at {degrees} °C.")
    ui.text(
      if degrees < heat.cool_degrees {
        "On the cool patch, batter stays wet longer and browns slowly."
      } else {
        "On iron this hot, batter sets and browns quickly."
      },
      style: styles.quiet,
    )
  })

  ui.text("Pour, and tap → about three times a second to widen the spiral.")
  ui.text(
    "Lift the ladle at the ring, before the batter sets and tears. Serve when it has browned."
  )
}

pub fn review(plate: Plate) {
  ticket(plate.order)
  ui.label("{stars(plate)}  {plate.points()} points", style: styles.heading)
  score_card(plate)
  worst = verdict.worst_fault(plate.order.dish, plate.measures)
  ui.column(() => {
    remark = if worst is some(fault) and plate.stars() < max_stars {
      fault.complaint
    } else {
      plate.order.dish.crispness.praise
    }

    ui.text("“{remark}”")
    if worst is some(fault) { ui.text(fault.advice, style: styles.quiet) }
  })
}

pub fn stars(plate: Plate) -> Text {
  "★".repeat(plate.stars()) + "☆".repeat(max_stars - plate.stars())
}

fn score_card(plate: Plate) {
  dosa = plate.measures
  browning = "{dosa.shade}, wanted {plate.order.dish.crispness.shade}"
  pieces = dosa.piece_count.with_noun("piece", "pieces")
  tears = if dosa.torn_spots == 0 { "none" } else { "{dosa.torn_spots} cm², {pieces}" }
  ui.column(() => {
    score_line(plate, "Size", "{dosa.diameter} cm", [:small, :large])
    score_line(plate, "Round", "{dosa.roundness}%", [:lopsided])
    score_line(plate, "Even", "{dosa.evenness}%", [:lumpy])
    score_line(plate, "Browning", browning, [:pale, :dark])
    score_line(plate, "Raw", "{dosa.raw}%", [:raw])
    score_line(plate, "Burnt", "{dosa.burnt}%", [:burnt])
    score_line(plate, "Tears", tears, [:torn])
  })
}

fn score_line(plate: Plate, title: Str, reading: Str, faults: [Fault]) {
  cost = faults.sum(fault => fault.cost(plate.order.dish, plate.measures))
  ui.row(() => {
    ui.label(title, style: styles.quiet, width: :fixed(gauges.title_columns))
    ui.label(reading, width: :fill)
    if cost > 0 { ui.label("-{cost}", style: styles.alert) }
  })
}

fn ticket(order: Order) {
  dish = order.dish
  ui.column(() => {
    ui.label("{dish.title} for {order.customer}", style: styles.heading)
    ui.label("{dish.width.name} ({dish.width.centimeters} cm) and {dish.crispness.name}")
  })
}
