// Pictures of the griddle and of a served dosa.
import shading { Rgb, srgb }
import ./batter { Cell }
import ./dosa { is_red }
import ./grid { Spot }
import ./heat { Heat }
import ./kitchen { Kitchen }
import ./ladle { Ladle, bowl_radius }
import ./orders { Width }
import ./picture { Ink, Picture, Pixel }

pub const backdrop = srgb(0x121212)
const blank = Pixel { color: backdrop, ink: :backdrop }
const scar = srgb(0x8a6a48)
const wet_batter = srgb(0xfffef8)
const lifted_ladle = srgb(0xd75fff)

// A ramp gives the colors at some rising levels, and blends those in between.
type Ramp = List<(F32, Rgb)>

const browning_ramp: Ramp = [
  (0.0, srgb(0xe0d8bc)),
  (28.0, srgb(0xecd69c)),
  (42.0, srgb(0xebc26e)),
  (56.0, srgb(0xdc9a38)),
  (72.0, srgb(0xb4621c)),
  (88.0, srgb(0x6e3312)),
  (100.0, srgb(0x2c170c)),
]

const iron_ramp: Ramp = [
  (150.0, srgb(0x2f4c68)),
  (190.0, srgb(0x2e3540)),
  (210.0, srgb(0x302a2a)),
  (230.0, srgb(0x4e241e)),
  (350.0, srgb(0x961c1c)),
]

// The steel ladle glows as it comes near to tearing the batter.
const drag_ramp: Ramp = [(70.0, srgb(0x74879a)), (90.0, srgb(0xf03020))]

fn color_on(ramp: Ramp, level: F32) -> Rgb {
  next = ramp.find_where(stop => stop.0 > level) else return ramp[ramp.size - 1].1
  if next == 0 { return ramp[0].1 }
  ((low, low_color), (high, high_color)) = (ramp[next - 1], ramp[next])
  low_color.mix(high_color, (level - low) / (high - low))
}

pub fn browning_color(shade: F32) -> Rgb { color_on(browning_ramp, shade) }

pub fn drag_color(drag: Size) -> Rgb { color_on(drag_ramp, F32(drag)) }

pub fn griddle(kitchen: Kitchen) -> Picture {
  width = kitchen.order()?.dish.width
  drag = kitchen.drag()
  Picture.of(spot => {
    if not grid.is_on_griddle(spot) { return blank }
    is_guide = width is some(ordered) and is_on_guide(spot, ordered)
    on_medium = kitchen.griddle.heat_on_medium(spot)
    iron = iron_pixel(kitchen.griddle.iron[spot], on_medium, is_guide)
    :cooking(dosa) = kitchen.stage else return iron
    with_ladle(with_batter(iron, dosa.cells[spot]), spot, kitchen.ladle, drag)
  })
}

pub fn plate(cells: [Cell]) -> Picture {
  Picture.of(spot => with_batter(leaf_pixel(spot), cells[spot]))
}

// In symbols a leaf is blank, so one with no dosa on it needs an ink of its own.
pub fn empty_leaf() -> Picture {
  Picture.of(spot => {
    pixel = leaf_pixel(spot)
    if pixel.ink is :leaf { Pixel { ..pixel, ink: :empty_leaf } } else { pixel }
  })
}

// The guide is a ring just outside the size that was ordered.
fn is_on_guide(spot: Spot, width: Width) -> Bool {
  (4 * grid.distance_squared(spot)).isqrt() - width.centimeters is 0 | 1
}

// The iron's ramp is gray here, between blue and red.
const gray_degrees = 210

// A cool patch is drawn as it would be on a medium flame, so that it's blue at any flame. Other
// iron is drawn by its own heat, but a low flame only turns it gray.
fn shown_degrees(iron: Heat, on_medium: Int) -> Int {
  patch = on_medium / heat.degree
  if patch < heat.cool_degrees { patch } else { max(iron / heat.degree, min(patch, gray_degrees)) }
}

fn iron_pixel(iron: Heat, on_medium: Int, is_guide: Bool) -> Pixel {
  degrees = shown_degrees(iron, on_medium)
  color = color_on(iron_ramp, F32(degrees))
  if is_guide {
    return Pixel { color: color.mix(shading.white, 0.05), ink: :guide }
  }

  if degrees < heat.cool_degrees { return Pixel { color, ink: :cool_iron } }
  ink: Ink = match degrees {
    0..=219 => :warm_iron
    220..=230 => :hot_iron
    else => :glowing_iron
  }

  Pixel { color, ink }
}

// A banana leaf, with a rib across the middle and veins that slant away from it.
fn leaf_pixel(spot: Spot) -> Pixel {
  (x, y) = grid.offset(spot)
  is_past_corner = x.pow(6) + y.pow(6) > (grid.radius + 1).pow(6)
  if is_past_corner { return blank }
  is_vein = (x - y.abs() / 3).floor_mod(4) == 0
  green = srgb(if y == 0 { 0x6fa84a } else if is_vein { 0x2f7330 } else { 0x276428 })
  Pixel { color: green, ink: :leaf }
}

fn with_batter(under: Pixel, cell: Cell) -> Pixel {
  if cell.depth() == 0 {
    if cell.scraps > 0 {
      return Pixel { color: under.color.mix(scar, 0.45), ink: :scraps, prominence: :scar }
    }

    return if cell.was_torn { Pixel { ..under, prominence: :hole } } else { under }
  }

  var color = browning_color(F32(cell.browning) / F32(batter.shade))
  if is_scarred(cell) { color = color.mix(scar, 0.6) }

  // Wet batter hides the browning under it, and a film at the edge lets the background through.
  color = color.mix(wet_batter, shading.saturate(F32(cell.wet) / 36.0).sqrt())
  color = under.color.mix(color, shading.saturate(F32(cell.depth()) / 6.0))
  Pixel {
    color,
    ink: batter_ink(cell),
    prominence: if is_scarred(cell) { :scar } else { :ordinary },
  }
}

fn is_scarred(cell: Cell) -> Bool { cell.scraps > 0 or cell.was_torn }

fn batter_ink(cell: Cell) -> Ink {
  if is_scarred(cell) { return :scar }
  if cell.wet > 0 {
    return if cell.wet > 12 { :heaped } else { :wet }
  }

  if cell.is_burnt() { return :burnt }
  match cell.browning / batter.shade {
    0..=29 => :pale
    30..=45 => :soft
    46..=53 => :golden
    54..=63 => :deep_golden
    64..=75 => :crisp
    else => :dark
  }
}

// Only the bowl's rim is drawn, so that the player can see the batter under it.
fn with_ladle(under: Pixel, spot: Spot, ladle: Ladle, drag: Size) -> Pixel {
  (x, y) = grid.offset(spot)
  (bowl_x, bowl_y) = ladle.position()
  distance = (F64(x) - bowl_x).hypot(F64(y) - bowl_y)
  if not (bowl_radius - 1.2 < distance <= bowl_radius) { return under }
  if ladle.is_lifted { return with_lifted_ladle(under) }
  Pixel {
    color: drag_color(drag),
    ink: if is_red(drag) { :dragging_ladle } else { :ladle },
    prominence: :ladle,
  }
}

// A tear's mark shows through, but is tinted, so that the ladle isn't lost over a shredded dosa.
fn with_lifted_ladle(under: Pixel) -> Pixel {
  if under.prominence is :hole | :scar {
    return Pixel { ..under, color: under.color.mix(lifted_ladle, 0.3), is_tinted: true }
  }

  Pixel { color: lifted_ladle, ink: :lifted_ladle, prominence: :lifted_ladle }
}
