// Square pictures with a pixel for each spot of the grid, and how they're drawn at any size.
import shading { Rgb }
import extra/tui { Color, Frame, Style }
import ./grid { Spot }

// The best that the terminal can show.
pub type Medium = true_color | numbered_colors | symbols

// What a pixel shows, for a terminal without true color. These colors are picked by hand from its
// 256, since the nearest ones turn both the leaf and the cool patch gray.
pub table Ink    | symbol: Char | color_number: u8 {
  backdrop       | ' '          | 233
  glowing_iron   | '~'          | 88
  hot_iron       | ' '          | 52
  warm_iron      | ' '          | 236
  cool_iron      | '.'          | 24
  guide          | '\''         | 242
  leaf           | ' '          | 22
  empty_leaf     | ':'          | 22
  ladle          | '@'          | 67
  dragging_ladle | '!'          | 196
  lifted_ladle   | '^'          | 171
  scraps         | ','          | 101
  scar           | 'x'          | 137
  heaped         | 'O'          | 231
  wet            | 'o'          | 254
  pale           | '-'          | 230
  soft           | '='          | 222
  golden         | '+'          | 214
  deep_golden    | '+'          | 172
  crisp          | '*'          | 130
  dark           | '%'          | 94
  burnt          | '#'          | 234
}

// The color of a tear's mark where it shows through a lifted ladle. Any other ink is a hole's iron.
table tinted_number(mark: Ink) -> u8 {
  :scar   => 174
  :scraps => 96
  else    => 54
}

// Where a small picture has room for just one of several pixels, a later case wins.
pub type Prominence = ordinary | lifted_ladle | hole | scar | ladle

pub data Pixel {
  color: Rgb,
  ink: Ink,
  prominence: Prominence = :ordinary,
  // It's a tear's mark that shows through a lifted ladle.
  is_tinted: Bool = false,
}

pub type Picture { pixels: List<Pixel> } where pixels.size == grid.spot_count

pub fn Picture.of(pixel_at: fn(Spot) -> Pixel) -> Picture {
  Picture { pixels: List.filled_by(grid.spot_count, spot => pixel_at(spot)) }
}

// Fills the frame, which looks square if it has twice as many columns as rows.
pub fn Picture.draw(self, edit frame: Frame, medium: Medium) {
  (columns, rows) = (frame.columns, frame.rows)

  // A row holds two lines of pixels. For an odd size, the last line is drawn twice, since
  // stretching the picture by one line would blur it.
  lines = 2 * rows - columns % 2
  for row in 0..rows {
    for column in 0..columns {
      if medium is :symbols {
        pixel = @sample(column, row, columns, rows)
        frame.put(column, row, "{pixel.ink.symbol}", Style { reverse: pixel.is_tinted })
      } else {
        upper = @tile_color(medium, column, 2 * row, columns, lines)
        lower = @tile_color(medium, column, min(2 * row + 1, lines - 1), columns, lines)
        frame.put(column, row, "▀", Style { color: upper, background: lower })
      }
    }
  }
}

fn Picture.tile_color(self, medium: Medium, x: Size, y: Size, across: Size, down: Size) -> Color {
  if medium is :true_color { return terminal_color(@average(x, y, across, down)) }
  pixel = @sample(x, y, across, down)
  :numbered(if pixel.is_tinted { tinted_number(pixel.ink) } else { pixel.ink.color_number })
}

// Returns the pixel that stands for tile (x, y), if the picture is cut into so many tiles. That's
// the one in its middle, unless it covers a more prominent one.
fn Picture.sample(self, x: Size, y: Size, across: Size, down: Size) -> Pixel {
  var shown = @pixels[middle_pixel(y, down) * grid.width + middle_pixel(x, across)]
  for row in first_pixel(y, down)..first_pixel(y + 1, down) {
    for column in first_pixel(x, across)..first_pixel(x + 1, across) {
      pixel = @pixels[row * grid.width + column]
      if Int(pixel.prominence) > Int(shown.prominence) { shown = pixel }
    }
  }

  shown
}

fn middle_pixel(tile: Size, tiles: Size) -> Size { (2 * tile + 1) * grid.width / (2 * tiles) }

// Returns the first pixel whose center is in this tile or a later one.
fn first_pixel(tile: Size, tiles: Size) -> Size {
  (2 * tile * grid.width + tiles - 1) / (2 * tiles)
}

// Blends the four quarters of a tile, so that a scaled picture has smooth edges.
fn Picture.average(self, x: Size, y: Size, across: Size, down: Size) -> Rgb {
  var sum = shading.black
  for (right, below) in [(0, 0), (1, 0), (0, 1), (1, 1)] {
    sum += @sample(2 * x + right, 2 * y + below, 2 * across, 2 * down).color
  }

  sum * 0.25
}

pub fn terminal_color(color: Rgb) -> Color {
  encoded = color.to_srgb()
  :rgb(channel(encoded.r), channel(encoded.g), channel(encoded.b))
}

fn channel(level: F32) -> u8 { u8((level * 255.0).round().to_int_clamped(0, 255)) }
