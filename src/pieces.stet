// The connected pieces of a dosa. Cells hold together along a side, and not at a corner.
import ./batter { Cell }
import ./grid { Side, Spot, share_a_side }

// Scraps lie loose, so they aren't part of the sheet.
spec fn is_sheet(cells: [Cell], spot: Spot) -> Bool {
  grid.is_on_griddle(spot) and spot < cells.size and cells[spot].wet + cells[spot].set > 0
}

// These are different spots of the sheet, and each after the first is beside an earlier one. Any
// connected patch can be listed in that way.
pub spec fn holds_together(cells: [Cell], spots: [Spot]) -> Bool {
  spots.all_distinct(spot => spot)
    and spots.all(spot => is_sheet(cells, spot))
    and every later in 1..spots.size {
      any earlier in 0..later { share_a_side(spots[earlier], spots[later]) }
    }
}

// A piece holds together, and no more of the sheet is joined to it.
pub spec fn is_piece(cells: [Cell], spots: [Spot]) -> Bool {
  spots.size > 0 and holds_together(cells, spots) and every spot in spots {
    every next: Spot {
      if share_a_side(spot, next) and is_sheet(cells, next) { spots.has(next) }
    }
  }
}

// Nothing larger holds together, whichever spots are picked. With no sheet left, there are no
// spots.
pub spec fn is_largest_piece(cells: [Cell], spots: [Spot]) -> Bool {
  (spots.is_empty() or is_piece(cells, spots)) and every patch: List<Spot> {
    if holds_together(cells, patch) { patch.size <= spots.size }
  }
}

// Returns the spots of each piece.
pub fn all_pieces(cells: [Cell]) -> List<List<Spot>> {
  require cells.size == grid.spot_count

  claim every piece in result { is_piece(cells, piece) }

  // No piece is missed, or found twice.
  claim every spot: Spot {
    if is_sheet(cells, spot) { result.count(piece => piece.has(spot)) == 1 }
  }

  var pieces = List<List<Spot>>(), is_found = List.filled(grid.spot_count, false)
  for start in 0..grid.spot_count {
    // A piece is found all at once, so a new one never runs into an old one.
    invariant are_whole_pieces(cells, is_found)
    invariant every spot: Spot {
      pieces.count(piece => piece.has(spot)) == Int(is_found[spot])
    }

    invariant every spot in 0..start {
      if is_sheet(cells, spot) { is_found[spot] }
    }

    if is_found[start] or cells[start].depth() == 0 or not grid.is_on_griddle(start) { continue }
    pieces.push(piece_around(cells, start, edit is_found))
  }

  pieces
}

spec fn are_whole_pieces(cells: [Cell], is_found: [Bool]) -> Bool {
  is_found.size == grid.spot_count and every spot: Spot {
    if is_found[spot] { are_neighbors_found(cells, is_found, spot) }
  }
}

spec fn are_neighbors_found(cells: [Cell], is_found: [Bool], spot: Spot) -> Bool {
  is_found.size == grid.spot_count and every next: Spot {
    if share_a_side(spot, next) and is_sheet(cells, next) { is_found[next] }
  }
}

// Returns the piece that has this spot, and marks all of it as found.
fn piece_around(cells: [Cell], start: Spot, edit is_found: [Bool]) -> List<Spot> {
  require cells.size == grid.spot_count, is_found.size == grid.spot_count
  proved require is_sheet(cells, start), not is_found[start], are_whole_pieces(cells, is_found)

  claim is_piece(cells, result) and result[0] == start
  claim are_whole_pieces(cells, is_found)
  claim every spot: Spot { is_found[spot] == ((old is_found)[spot] or result.has(spot)) }
  claim every spot in result { not (old is_found)[spot] }

  var piece: List<Spot> = [start], searched = 0
  is_found[start] = true
  while searched < piece.size {
    // The front of the piece has been searched.
    invariant 0 <= searched <= piece.size

    // The piece only ever grows from its start.
    invariant piece.size > 0 and piece[0] == start
    invariant holds_together(cells, piece)
    invariant every spot: Spot { is_found[spot] == ((old is_found)[spot] or piece.has(spot)) }
    invariant every spot in piece { not (old is_found)[spot] }
    invariant every at in 0..searched { are_neighbors_found(cells, is_found, piece[at]) }

    here = piece[searched]
    for done, side in Side.all {
      // These make the proof much quicker to find.
      invariant holds_together(cells, piece) and searched < piece.size and piece[searched] == here

      // Any batter on the sides so far has been found.
      invariant every at in 0..done {
        if grid.neighbor(here, Side.all[at]) is some(spot) and is_sheet(cells, spot) {
          is_found[spot]
        }
      }

      next = grid.neighbor(here, side) else continue
      if is_found[next] or cells[next].depth() == 0 { continue }
      is_found[next] = true
      piece.push(next)
    }

    prove every next: Spot {
      if share_a_side(here, next) and is_sheet(cells, next) { is_found[next] }
    } by {
      grid.no_neighbor_is_missed(here, next)
    }

    searched += 1
  }

  piece
}

// Returns no spots if the whole dosa has been torn to scraps.
pub fn largest(pieces: [List<Spot>]) -> List<Spot> {
  claim if pieces.is_empty() { result.is_empty() } else { pieces.has(result) }
  claim every piece in pieces { piece.size <= result.size }

  pieces.max_by(piece => piece.size) else []
}

pub proof fn the_largest_piece_is_found(cells: [Cell]) {
  require cells.size == grid.spot_count

  claim is_largest_piece(cells, largest(all_pieces(cells)))

  found = all_pieces(cells)
  most = largest(found).size
  prove every patch: List<Spot> {
    if holds_together(cells, patch) and patch.size > 0 { patch.size <= most }
  } by {
    if found.first_where(piece => piece.has(patch[0])) is some(home) {
      a_patch_fits_in_its_piece(cells, patch, home)
    }
  }
}

proof fn a_patch_fits_in_its_piece(cells: [Cell], patch: [Spot], piece: [Spot]) {
  require holds_together(cells, patch), is_piece(cells, piece), patch.size > 0, piece.has(patch[0])

  claim patch.size <= piece.size

  prove every at in 0..patch.size { piece.has(patch[at]) }

  pigeonhole(patch, spot => spot, piece)
}
