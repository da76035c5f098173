// What a customer can see in a dosa.
import math { pi }
import ./batter { Cell }
import ./grid { Spot }
import ./pieces

pub type Percent = Int where 0 <= it <= 100

// Apart from the two counts, these are of the largest piece alone. They're 0 if there's no piece.
pub data Measures {
  piece_count: Size = 0,
  torn_spots: Size = 0,
  // The width in centimeters of a circle with the same area.
  diameter: Size = 0,
  // How much of it lies inside that circle.
  roundness: Percent = 0,
  // This is 100 if it's the same depth all over, and lumps lower it.
  evenness: Percent = 0,
  // Its average browning, from white at 0 to black at 100.
  shade: Percent = 0,
  // How much of its area is still wet, and how much is burnt.
  raw: Percent = 0,
  burnt: Percent = 0,
}

pub fn Measures.of(cells: [Cell]) -> Measures {
  require cells.size == grid.spot_count

  // A dosa is judged on its largest connected piece, and what's torn off doesn't count.
  spec judged = pieces.largest(pieces.all_pieces(cells))
  claim pieces.is_largest_piece(cells, judged) by { pieces.the_largest_piece_is_found(cells) }
  claim if not judged.is_empty() { describes(result, judged.map(spot => cells[spot])) }
  claim if not judged.is_empty() {
    result.roundness == roundness(judged)
      and result.evenness == evenness(judged.map(spot => cells[spot]))
  }

  claim if judged.is_empty() { result == Measures { torn_spots: result.torn_spots } }

  // Tears count wherever they are, filled or not.
  claim result.torn_spots == cells.count(cell => cell.was_torn)

  found = pieces.all_pieces(cells)
  counts = Measures { piece_count: found.size, torn_spots: cells.count(cell => cell.was_torn) }
  spots = pieces.largest(found)
  if spots.is_empty() { return counts }
  piece = spots.map(spot => cells[spot])
  Measures {
    ..counts,
    diameter: diameter_of(spots.size),
    roundness: roundness(spots),
    evenness: evenness(piece),
    shade: piece.sum(cell => cell.browning) / (piece.size * batter.shade),
    raw: percent(piece.count(cell => cell.wet > 0), piece.size),
    burnt: percent(piece.count(cell => cell.is_burnt()), piece.size),
  }
}

spec fn describes(measures: Measures, piece: [Cell]) -> Bool {
  browning = piece.sum(cell => cell.browning)
  one_shade = piece.size * batter.shade
  is_diameter_of(measures.diameter, piece.size)
    and measures.shade * one_shade <= browning < (measures.shade + 1) * one_shade
    and is_nearest_percent(measures.raw, piece.count(cell => cell.wet > 0), piece.size)
    and is_nearest_percent(measures.burnt, piece.count(cell => cell.is_burnt()), piece.size)
}

// A circle of this area is this wide, to the nearest centimeter.
spec fn is_diameter_of(diameter: Int, area: Int) -> Bool {
  (F64(diameter) - 2.0 * (F64(area) / pi).sqrt()).abs() <= 0.501
}

spec fn is_nearest_percent(rounded: Int, part: Int, whole: Int) -> Bool {
  2 * (rounded * whole - 100 * part).abs() <= whole
}

fn diameter_of(area: Size) -> Size {
  require area <= grid.spot_count

  claim is_diameter_of(result, area)

  (2.0 * radius_of(area)).round().to_int() else panic("a size isn't a number")
}

fn radius_of(area: Size) -> F64 { (F64(area) / pi).sqrt() }

fn roundness(spots: [Spot]) -> Percent {
  points = spots.map(spot => grid.offset(spot))
  middle_x = F64(points.sum(point => point.0)) / F64(points.size)
  middle_y = F64(points.sum(point => point.1)) / F64(points.size)
  radius = radius_of(points.size)
  inside = points.count(((x, y)) => (F64(x) - middle_x).hypot(F64(y) - middle_y) <= radius)
  percent(inside, points.size)
}

// Compares the depth of the average cell with the depth that the average unit of batter lies in.
fn evenness(piece: [Cell]) -> Percent {
  total = piece.sum(cell => cell.depth())
  percent(total * total, piece.size * piece.sum(cell => cell.depth() * cell.depth()))
}

fn percent(part: Size, whole: Size) -> Percent {
  claim is_nearest_percent(result, part, whole)

  (100 * part + whole / 2) / whole
}
