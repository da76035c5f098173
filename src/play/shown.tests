// Reads parts of a player's screen back, at 80 by 24.
import /src/dosa { Dosa }
import /src/scenes
import /src/tiles
import ./player { Player }

// The columns and rows of a picture on a breakfast's table.
pub const table_picture_size = (18, 9)

// Returns each place where the screen shows this dosa on a leaf.
pub fn places_of(edit player: Player, made: Dosa, size: (Int, Int)) -> List<(Int, Int)> {
  screen = tiles.of_frame(player.frame())
  tiles.places(screen, tiles.of_picture(scenes.plate(made.cells), size, player.medium))
}

// The picture and the sidebar meet at this column.
const sidebar_edge = 45

// Returns the sidebar's lines, without their margins.
pub fn sidebar(edit player: Player) -> List<Text> {
  tiles.of_frame(player.frame())[1..23].map(row => tiles.words(row[sidebar_edge..]))
}
