// The ladle, which circles by itself at the reach and pressure that the player chooses.
import math { tau }
import ./grid { Spot }

// `gap` is the depth of batter that's left under the middle of the ladle.
pub table Pressure | gap: Size {
  light            | 18
  steady           | 13
  firm             | 10
  hard             | 7
}

// How far the ladle will ride up over set batter before it digs in.
const give = 3

// A step is under a centimeter even at full reach, so the ladle never skips a spot.
const steps_per_turn = 144
pub const steps_per_tick = 4
type Angle = Int where 0 <= it < steps_per_turn

// The ladle glides in or out by one notch at each step.
const notches_per_cm = 16
const max_reach = 18 * notches_per_cm
type Reach = Int where 0 <= it <= max_reach

// A held key repeats faster than the ladle glides. This stops it soon after the key is let go.
const max_lead = 3 * notches_per_cm

// The radius of the part that touches the batter, in centimeters.
pub const bowl_radius = 3.2

// The bowl is round, so it leaves a ridge between one turn and the next. A centimeter from its
// middle, it has risen by this share of the gap.
const bowl_curve = 0.21

pub type Ladle {
  angle: Angle = 0,
  reach: Reach = 0,
  // The reach that it's gliding toward.
  aim: Reach = 0,
  pub readonly pressure: Pressure = :light,
  pub readonly is_lifted: Bool = false,
}

pub type Adjustment = widen | narrow | press_harder | ease_off | lift_or_lower

// A spot that's under the ladle.
pub data Contact {
  spot: Spot,
  // How high the bowl is above the iron there.
  clearance: Size,
  // The deepest set batter that it can ride over, as long as that's still supple.
  safe_depth: Size,
}

pub fn Ladle.new(pressure: Pressure = :light) -> Ladle { Ladle { pressure } }

pub fn Ladle.with_pressure(self, pressure: Pressure) -> Ladle { Ladle { ..self, pressure } }

pub fn Ladle.adjust(edit self, adjustment: Adjustment) {
  match adjustment {
    :widen => @aim_at(@aim + notches_per_cm)
    :narrow => @aim_at(@aim - notches_per_cm)
    :press_harder => @pressure = Pressure.all.get(Int(@pressure) + 1) else @pressure
    :ease_off => @pressure = Pressure.all.get(Int(@pressure) - 1) else @pressure
    :lift_or_lower => @is_lifted = not @is_lifted
  }
}

fn Ladle.aim_at(edit self, wanted: Int) {
  if Reach.of(wanted) is some(aim) and (aim - @reach).abs() <= max_lead { @aim = aim }
}

pub fn Ladle.step(edit self) {
  @angle = (@angle + 1) % steps_per_turn
  @reach += (@aim - @reach).sign()
}

pub spec fn Ladle.after(self, steps: Int) -> Ladle {
  claim result.is_lifted == @is_lifted

  if steps <= 0 { return self }
  var moved = @after(steps - 1)
  moved.step()
  moved
}

pub fn Ladle.reach_cm(self) -> F64 { F64(@reach) / F64(notches_per_cm) }

// Returns how far the middle of the bowl is to the right of the griddle's center, and below it.
pub fn Ladle.position(self) -> (F64, F64) {
  radians = tau * F64(@angle) / F64(steps_per_turn)
  (@reach_cm() * radians.cos(), @reach_cm() * radians.sin())
}

// Returns the spots that it touches, starting with the nearest to the griddle's center.
pub fn Ladle.contacts(self) -> List<Contact> {
  claim every contact in result { @contact_at(contact.spot) == contact }
  claim every spot: Spot {
    if @contact_at(spot) is some(contact) { result.has(contact) }
  }

  if @is_lifted { return [] }
  bowl = @position()
  proof grid.spots_are_the_griddle()
  grid.spots.filter_map(spot => {
    squared = squared_distance(bowl, spot)
    if squared > bowl_radius * bowl_radius { return none }
    some(Contact.new(spot, squared, @pressure))
  })
}

pub spec fn Ladle.touches(self, spot: Spot) -> Bool {
  not @is_lifted
    and grid.is_on_griddle(spot)
    and 0.0 <= squared_distance(@position(), spot) <= bowl_radius * bowl_radius
}

pub spec fn Ladle.contact_at(self, spot: Spot) -> Contact? {
  if not @touches(spot) { return none }
  Contact.new(spot, squared_distance(@position(), spot), @pressure)
}

fn squared_distance(bowl: (F64, F64), spot: Spot) -> F64 {
  (x, y) = grid.offset(spot)
  (F64(x) - bowl.0).powi(2) + (F64(y) - bowl.1).powi(2)
}

// `squared` is the square of the spot's distance from the middle of the bowl.
fn Contact.new(spot: Spot, squared: F64, pressure: Pressure) -> Contact {
  require 0.0 <= squared <= bowl_radius * bowl_radius

  claim never panics

  rise = (squared * bowl_curve * F64(pressure.gap)).to_int()
    else panic("the bowl's height isn't a number")
  clearance = pressure.gap + rise
  Contact { spot, clearance, safe_depth: clearance + give }
}

// The two are alike, except that this one may press less hard.
pub spec fn Ladle.is_no_harder_than(self, other: Ladle) -> Bool {
  Int(@pressure) <= Int(other.pressure) and Ladle { ..self, pressure: other.pressure } == other
}

pub proof fn pressure_never_steers(lighter: Ladle, harder: Ladle, steps: Int) {
  require lighter.is_no_harder_than(harder)

  claim lighter.after(steps).is_no_harder_than(harder.after(steps))

  if steps > 0 { pressure_never_steers(lighter, harder, steps - 1) }
}

pub proof fn a_lighter_ladle_rides_higher(lighter: Ladle, harder: Ladle, spot: Spot) {
  require lighter.is_no_harder_than(harder)

  claim if lighter.contact_at(spot) is some(high) {
    harder.contact_at(spot) is some(low)
      and high.clearance >= low.clearance
      and high.safe_depth >= low.safe_depth
  }

  if lighter.touches(spot) {
    squared = squared_distance(lighter.position(), spot)
    less_pressure_leaves_more_room(spot, squared, lighter.pressure, harder.pressure)
  }
}

proof fn less_pressure_leaves_more_room(spot: Spot, squared: F64, less: Pressure, more: Pressure) {
  require 0.0 <= squared <= bowl_radius * bowl_radius, Int(less) <= Int(more)

  claim Contact.new(spot, squared, less).clearance >= Contact.new(spot, squared, more).clearance

  if less != more { prove less.gap > more.gap }
}

// This is step 2 of the proof in warning.stet.
pub proof fn steps_add_up(ladle: Ladle, first: Size, more: Size) {
  claim ladle.after(first).after(more) == ladle.after(first + more)

  if more > 0 { steps_add_up(ladle, first, more - 1) }
}
