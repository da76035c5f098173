// A slow, plain way to find and measure a dosa's pieces. It shares no code with the game's, so that
// one slip can't be in both.
import math { pi }
import ./batter { Cell }
import ./measure { Measures }

const width = 43

// Gives each spot a label, and lowers it to a neighbor's until nothing changes. The pieces and
// their spots come out sorted.
pub fn pieces(cells: [Cell]) -> List<List<Int>> {
  covered = List.filled_by(cells.size, spot => Int(spot)).filter(spot => depth(cells[spot]) > 0)
  var joins = List<(Int, Int)>()
  for spot in covered {
    if spot % width < width - 1 { joins.push((spot, spot + 1)) }
    if spot / width < width - 1 { joins.push((spot, spot + width)) }
  }

  joins.retain(((_, next)) => depth(cells[next]) > 0)
  var labels = List.filled_by(cells.size, spot => Int(spot)), has_changed = true
  while has_changed {
    has_changed = false
    for (a, b) in joins {
      if labels[a] == labels[b] { continue }
      lower = min(labels[a], labels[b])
      (labels[a], labels[b]) = (lower, lower)
      has_changed = true
    }
  }

  covered.group_by(spot => labels[spot]).values().sorted()
}

// Returns the measures of each piece that's as large as any other.
pub fn measures(cells: [Cell]) -> List<Measures> {
  found = pieces(cells)
  counts = Measures { piece_count: found.size, torn_spots: cells.count(cell => cell.was_torn) }
  most = found.map(piece => piece.size).max() else return [counts]
  found.filter(piece => piece.size == most).map(piece => measured(counts, cells, piece))
}

fn measured(counts: Measures, cells: [Cell], piece: [Int]) -> Measures {
  area = F64(piece.size)
  middle_x = mean(piece, spot => spot % width)
  middle_y = mean(piece, spot => spot / width)
  mean_depth = mean(piece, spot => depth(cells[spot]))
  Measures {
    ..counts,
    diameter: nearest((4.0 * area / pi).sqrt()),
    roundness: share(piece, spot => {
      pi * ((F64(spot % width) - middle_x).powi(2) + (F64(spot / width) - middle_y).powi(2)) <= area
    }),
    evenness: nearest(100.0 * mean_depth.powi(2) / mean(piece, spot => depth(cells[spot]).pow(2))),
    shade: whole(mean(piece, spot => cells[spot].browning) / 18_000.0),
    raw: share(piece, spot => cells[spot].wet > 0),
    burnt: share(piece, spot => cells[spot].browning >= 88 * 18_000),
  }
}

fn depth(cell: Cell) -> Int { cell.wet + cell.set }

fn mean(piece: [Int], value_at: fn(Int) -> Int) -> F64 {
  F64(piece.sum(value_at)) / F64(piece.size)
}

fn share(piece: [Int], is_counted: fn(Int) -> Bool) -> Int {
  nearest(mean(piece, spot => if is_counted(spot) { 100 } else { 0 }))
}

fn nearest(value: F64) -> Int { whole(value + 0.5) }

// A float can fall just short of the whole number that it stands for.
fn whole(value: F64) -> Int { (value + 1e-12).to_int() else panic("it isn't a number") }
