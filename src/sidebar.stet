// The text beside the picture.
import extra/term_ui as ui
import ./coach
import ./gauges
import ./grid
import ./heat
import ./measure { Measures }
import ./kitchen { Kitchen, Plate }
import ./orders { Order }
import ./styles

pub fn at_griddle(kitchen: Kitchen) {
  (dish, ladle) = (kitchen.order().dish, kitchen.ladle)
  ticket(kitchen.order())
  :cooking(dosa) = kitchen.stage else return briefing(kitchen)
  (measures, drag) = (Measures.of(dosa.cells), dosa.drag(ladle))
  ui.column(() => {
    gauges.pressure(ladle.pressure)
    gauges.drag(drag)
  })

  gauges.size(measures, dish.width)
  gauges.browning(measures, dish.crispness)
  cue = coach.cue(dish, measures, ladle, drag)
  ui.text(cue.words, style: if cue.is_urgent { styles.alert } else { styles.page })
}

fn briefing(kitchen: Kitchen) {
  degrees = kitchen.griddle.iron[grid.center] / heat.degree
  ui.column(() => {
    gauges.pressure(kitchen.ladle.pressure)
    ui.label(
      "This size wants {kitchen.order().dish.width.pressure.name} pressure.",
      style: styles.quiet,
    )
  })

  ui.column(() => {
    ui.label("The middle is at {degrees} °C.")
    ui.text(
      if degrees < heat.cool_degrees {
        "On the cool patch, batter stays wet longer and browns slowly."
      } else {
        "On iron this hot, batter sets and browns quickly."
      },
      style: styles.quiet,
    )
  })

  ui.text("Pour, and tap → about three times a second to widen the spiral.")
  ui.text(
    "Lift the ladle at the ring, before the batter sets and tears. Serve when it has browned."
  )
}

pub fn review(plate: Plate) {
  ticket(plate.order)
  ui.label("{plate.points()} points", style: styles.heading)
}

fn ticket(order: Order) {
  dish = order.dish
  ui.column(() => {
    ui.label("{dish.title} for {order.customer}", style: styles.heading)
    ui.label("{dish.width.name} ({dish.width.centimeters} cm) and {dish.crispness.name}")
  })
}
