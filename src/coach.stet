// What the player should do next, while a dosa is on the griddle.
import ./dosa { is_red }
import ./kitchen { Kitchen }
import ./ladle { Ladle, Pressure, bowl_radius }
import ./measure { Measures }
import ./orders { Dish }
import ./verdict { Fault }

// `too_light` has the pressure that the size wants.
pub type Cue = widen | too_light(Pressure) | dragging | lift | outrun | wait | serve | overdone

pub table words(cue: Cue) -> Text {
  :widen             => "Keep tapping → to widen."
  :too_light(wanted) => "Too light. This size wants {wanted.name} pressure."
  :dragging          => "It's dragging! Move on, ease off or lift."
  :lift              => "One last turn, and then lift."
  :outrun            => "You've outrun the batter. Tap ← to go back for it."
  :wait              => "Let it cook."
  :serve             => "It's ready. Serve it!"
  :overdone          => "It's getting too dark. Serve it!"
}

pub table is_urgent(cue: Cue) -> Bool {
  :widen or :lift or :wait                                     => false
  :too_light(_) or :dragging or :outrun or :serve or :overdone => true
}

// How the dosa on the griddle is coming along. The measures and the drag are slow to work out, so
// the gauges and the cue share them.
pub data Progress { dish: Dish, measures: Measures, drag: Size, cue: Cue }

// Returns none if there's no dosa on the griddle.
pub fn progress(kitchen: Kitchen) -> Progress? {
  :cooking(dosa) = kitchen.stage else return none
  dish = try kitchen.order()?.dish
  (measures, drag) = (Measures.of(dosa.cells), kitchen.drag())
  cue = choose_cue(dish, measures, kitchen.ladle, pressure => {
    if pressure == kitchen.ladle.pressure { drag } else { kitchen.drag_at(pressure) }
  })

  Progress { dish, measures, drag, cue }
}

// One last turn can't make up this many centimeters.
const outrun_shortfall = 6

// `drag_at` gives the drag that the ladle would have at any pressure.
fn choose_cue(dish: Dish, dosa: Measures, ladle: Ladle, drag_at: fn(Pressure) -> Size) -> Cue {
  if Fault.dark.cost(dish, dosa) > 0 { return :overdone }
  if Fault.pale.cost(dish, dosa) == 0 and Fault.raw.cost(dish, dosa) == 0 { return :serve }
  if ladle.is_lifted { return :wait }
  if is_red(drag_at(ladle.pressure)) { return :dragging }
  is_at_edge = 2.0 * (ladle.reach_cm() + bowl_radius) >= F64(dish.width.centimeters)
  if is_at_edge and dish.width.centimeters - dosa.diameter < outrun_shortfall { return :lift }
  wanted = dish.width.pressure
  if Int(ladle.pressure) < Int(wanted) and not is_red(drag_at(wanted)) { return :too_light(wanted) }
  if is_at_edge { :outrun } else { :widen }
}
