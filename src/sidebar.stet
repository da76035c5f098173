// The text beside the picture.
import extra/term_ui as ui
import ./kitchen { Kitchen, Plate }
import ./orders { Order }
import ./styles

pub fn at_griddle(kitchen: Kitchen) {
  ticket(kitchen.order())
  ui.label("Pressure  {kitchen.ladle.pressure.name}")
}

pub fn review(plate: Plate) {
  ticket(plate.order)
  ui.label("{plate.points()} points", style: styles.heading)
}

fn ticket(order: Order) {
  dish = order.dish
  ui.column(() => {
    ui.label("{dish.title} for {order.customer}", style: styles.heading)
    ui.label("{dish.width.name} ({dish.width.centimeters} cm) and {dish.crispness.name}")
  })
}
