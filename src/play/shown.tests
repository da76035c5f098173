// Reads parts of a player's screen back, at 80 by 24.
import /src/dosa { Dosa }
import /src/scenes
import /src/tiles
import ./player { Player }

// The columns and rows of a picture on the table, after a breakfast and after a rush.
pub const table_picture_size = (18, 9)
const rush_table_picture_size = (14, 7)

// Returns each place where the screen shows this dosa on a leaf.
pub fn places_of(edit player: Player, made: Dosa, size: (Int, Int)) -> List<(Int, Int)> {
  screen = tiles.of_frame(player.frame())
  tiles.places(screen, tiles.of_picture(scenes.plate(made.cells), size, player.medium))
}

// The picture and the sidebar meet at this column.
const sidebar_edge = 45

// Returns the symbols in the griddle's picture.
pub fn griddle_symbols(edit player: Player) -> Text {
  tiles.of_frame(player.frame())[1..23].map(row => tiles.words(row[..sidebar_edge])).join("")
}

// Returns the sidebar's lines, without their margins.
pub fn sidebar(edit player: Player) -> List<Text> {
  tiles.of_frame(player.frame())[1..23].map(row => tiles.words(row[sidebar_edge..]))
}

// Returns the cue, with its lines joined. It's all that's below the gauges in a rush.
pub fn cue(edit player: Player) -> Text { sidebar(edit player)[18..].join(" ").trim() }

// Returns the queue as each customer's number from 1 and their seconds, as in ">1:36s 2:36s", after
// checking what they want. The chosen one has a ">". In a crowd, the others have just one line.
pub fn queue(edit player: Player, is_crowded: Bool = false) -> Text {
  lines = player.screen().lines().map(line => Text(line))
  var entries = List<Text>()
  for row, line in lines {
    for customer, order in player.app.kitchen.orders {
      (dish, width) = (order.dish, order.dish.width)
      is_chosen = line.contains("> ")
      has_two_lines = is_chosen or not is_crowded
      title = if has_two_lines {
        "{dish.title} for {order.name}"
      } else {
        "{order.name}: {width.name} and {dish.crispness.name}"
      }

      (before, some(after)) = line.cut_text(title) else continue
      wish = "{width.name} ({width.centimeters} cm) and {dish.crispness.name}"
      expect before.ends_with("> ") == is_chosen and lines[row + 1].ends_with(wish) == has_two_lines
      entries.push("{if is_chosen { ">" } else { "" }}{customer + 1}:{after.trim()}")
    }
  }

  entries.join(" ")
}

// Returns the three lines under each place at a rush's table, after checking its picture.
pub fn captions(edit player: Player) -> List<List<Text>> {
  screen = tiles.of_frame(player.frame())
  kitchen = player.app.kitchen
  var found = List<List<Text>>(), last = (0, 0)
  for order in kitchen.orders {
    made = kitchen.plates.first_where(plate => plate.order == order)
    leaf = if made is some(plate) { scenes.plate(plate.dosa.cells) } else { scenes.empty_leaf() }
    title = order.dish.title
    corners = tiles.places(screen, tiles.of_picture(leaf, rush_table_picture_size, player.medium))
      .filter(((column, row)) => row + 10 <= 24 and column + 15 <= 80)
      .filter(((column, row)) => tiles.words(screen[row + 7][column..][..15]) == title)
    (column, row) = corners.last() else panic("there's no picture above {title}")
    expect (row, column) > last
    last = (row, column)
    found.push(screen[row + 7..][..3].map(line => tiles.words(line[column..][..15])))
  }

  expect found.size == 10
  found
}
