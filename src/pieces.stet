// The connected pieces of a dosa. Cells hold together along a side, and not at a corner.
import graph { Graph }
import ./batter { Cell }
import ./grid { Side, Spot }

// Returns the spots of each piece.
pub fn all_pieces(cells: [Cell]) -> List<List<Spot>> {
  require cells.size == grid.spot_count

  joins = Graph.filled_by(grid.spot_count, (edit edges, spot) => {
    if cells[spot].depth() == 0 { return }
    for side in Side.all {
      if grid.neighbor(spot, side) is some(next) and cells[next].depth() > 0 { edges.add(next) }
    }
  })

  components = joins.connected_components()
  var pieces = List<List<Spot>>()
  for component in 0..components.count {
    members = components.members(component)

    // Each bare spot is a component too.
    if cells[members[0]].depth() > 0 { pieces.push(members.map(member => Spot(member))) }
  }

  pieces
}

// Returns no spots if the whole dosa has been torn to scraps.
pub fn largest(pieces: [List<Spot>]) -> List<Spot> {
  claim if pieces.is_empty() { result.is_empty() } else { pieces.has(result) }
  claim every piece in pieces { piece.size <= result.size }

  pieces.max_by(piece => piece.size) else []
}
