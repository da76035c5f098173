// What the player should do next, while a dosa is on the griddle.
import ./dosa { risky_drag }
import ./ladle { Ladle, Pressure, bowl_radius }
import ./measure { Measures }
import ./orders { Dish }
import ./verdict { Fault }

pub table Cue | is_urgent: Bool | words: Str {
  widen       | false           | "Keep tapping → to widen."
  too_light   | true            | "Too light."
  dragging    | true            | "It's dragging! Move on, ease off or lift."
  lift        | false           | "One last turn, and then lift."
  outrun      | true            | "You've outrun the batter. Tap ← to go back for it."
  wait        | false           | "Let it cook."
  serve       | true            | "It's ready. Serve it!"
  overdone    | true            | "It's getting too dark. Serve it!"
}

// One last turn can't make up this many centimeters.
const outrun_shortfall = 6

// `drag_at` gives the drag that the ladle would have at another pressure.
pub fn cue(
  dish: Dish,
  dosa: Measures,
  ladle: Ladle,
  drag: Size,
  drag_at: fn(Pressure) -> Size,
) -> Cue {
  if Fault.dark.cost(dish, dosa) > 0 { return :overdone }
  if Fault.pale.cost(dish, dosa) == 0 and Fault.raw.cost(dish, dosa) == 0 { return :serve }
  if ladle.is_lifted { return :wait }
  if drag >= risky_drag { return :dragging }
  is_at_edge = 2.0 * (ladle.reach_cm() + bowl_radius) >= F64(dish.width.centimeters)
  if is_at_edge and dish.width.centimeters - dosa.diameter < outrun_shortfall { return :lift }
  wanted = dish.width.pressure
  if Int(ladle.pressure) < Int(wanted) and drag_at(wanted) < risky_drag { return :too_light }
  if is_at_edge { :outrun } else { :widen }
}
