// Reads a frame back one character at a time, colors and all, for tests.
import extra/tui { Color, Frame, Style }
import ./picture { Medium, Picture }

// The columns and rows of the large picture, on a terminal of 80 by 24.
pub const picture_size = (43, 22)

// A half block shows two colors. Any other character is a symbol, which may be in reverse video.
pub type Tile = colors(upper: Color, lower: Color) | symbol(Char) | reversed(Char)

// Returns each row's tiles.
pub fn of_frame(frame: Frame) -> List<List<Tile>> {
  frame.runs().map(runs => {
    var row = runs.flat_map(run => run.text.char_list().map(symbol => tile(symbol, run.style)))

    // The runs leave out a row's trailing spaces.
    row.grow_to(frame.columns, :symbol(' '))
    row
  })
}

fn tile(symbol: Char, style: Style) -> Tile {
  if symbol == '▀' { return :colors(style.color, style.background) }
  if style.reverse { :reversed(symbol) } else { :symbol(symbol) }
}

pub fn of_picture(scene: Picture, size: (Int, Int), medium: Medium) -> List<List<Tile>> {
  var frame = Frame.new(size)
  scene.draw(edit frame, medium)
  of_frame(frame)
}

// Returns the column and row of the top left corner of each place where the screen shows `wanted`.
pub fn places(screen: [List<Tile>], wanted: [List<Tile>]) -> List<(Int, Int)> {
  width = wanted[0].size
  var found = List<(Int, Int)>()
  for top in 0..=screen.size - wanted.size {
    for left in 0..=screen[0].size - width {
      if every row in 0..wanted.size { screen[top + row][left..left + width] == wanted[row] } {
        found.push((left, top))
      }
    }
  }

  found
}

pub fn words(row: [Tile]) -> Text {
  var text = ""
  for shown in row {
    if shown is :symbol(symbol) | :reversed(symbol) { text.push_char(symbol) }
  }

  text.trim()
}

// Returns the text that's in reverse video, as the selected dish is at the table.
pub fn highlighted(frame: Frame) -> Text {
  runs = frame.runs().flat_map(row => row.filter(run => run.style.reverse))
  runs.map(run => run.text).join("").trim()
}
