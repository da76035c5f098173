import extra/tui { Color, Frame }
import ./cook { make, new_breakfast }
import ./dosa { Dosa }
import ./griddle { Flame, Griddle }
import ./picture { Medium }
import ./shapes { drawn, golden }
import ./tiles { Tile, picture_size }

// Returns the picture with one symbol for each spot.
fn symbols(scene: Picture) -> Text {
  var frame = Frame.new((grid.width, grid.width))
  scene.draw(edit frame, :symbols)
  frame.text()
}

test "a plate shows each cell's browning and marks" {
  row = [
    Cell { wet: 30 },
    Cell { wet: 3, set: 7 },
    Cell { set: 10 },
    Cell { set: 10, browning: 38 * batter.shade },
    Cell { set: 10, browning: 54 * batter.shade },
    Cell { set: 10, browning: 70 * batter.shade },
    Cell { set: 10, browning: 88 * batter.shade },
    Cell { was_torn: true },
    Cell { scraps: 10 },
    Cell { set: 10, was_torn: true },
  ]
  cells = drawn((x, y) => if y == 0 { row.get(x) else Cell {} } else { Cell {} })
  expect symbols(plate(cells)).trim() == "Oo-=+*# ,x"
}

test "an empty leaf shows in every medium" {
  medium = each(Medium.all)
  expect tiles.of_picture(empty_leaf(), (14, 7), medium)
    != tiles.of_picture(Picture.of(_ => blank), (14, 7), medium)
}

test "a browner cell is drawn darker" {
  shade = each(0..100)
  expect browning_color(F32(shade + 1)).g < browning_color(F32(shade)).g
}

test "the griddle shows the last dosa's cool patch, and then the puddle and the ladle" {
  var kitchen = new_breakfast()
  expect symbols(griddle(kitchen)).count(".") == 0
  _ = make(edit kitchen, :plain)
  kitchen.take_next_order()
  expect 500 < symbols(griddle(kitchen)).count(".") < 900
  kitchen.pour()
  expect symbols(griddle(kitchen)).contains("OO@OOOOO@OO")
}

// Returns the color that the terminal is sent for each spot, when the picture is at its smallest.
fn colors(scene: Picture, medium: Medium) -> List<Color> {
  rows = tiles.of_picture(scene, picture_size, medium)
  List.filled_by(grid.spot_count, spot => {
    (line, column) = (spot / 43, spot % 43)
    :colors(upper, lower) = rows[line / 2][column] else panic("it isn't drawn in color")
    if line % 2 == 0 { upper } else { lower }
  })
}

// Returns the colors of these cells, when they lie side by side on a plate.
fn plated_colors(row: [Cell], medium: Medium) -> List<Color> {
  cells = drawn((x, y) => if y == 0 { row.get(x) else Cell {} } else { Cell {} })
  colors(plate(cells), medium)[grid.center..][..row.size]
}

fn browned(shades: Int) -> Cell { Cell { set: 10, browning: shades * batter.shade } }

fn channels(color: Color) -> [Int; 3] {
  :rgb(red, green, blue) = color else panic("it isn't a true color")
  [red, green, blue]
}

// Returns how far apart two colors are, in the channel where they differ most.
fn contrast(a: Color, b: Color) -> Int {
  [0, 1, 2].map(channel => (channels(a)[channel] - channels(b)[channel]).abs()).max() else 0
}

test "in color, each cell of a plate has its own browning" {
  row = [0, 42, 50, 56, 72, 80, 100].map(shades => browned(shades))
  expect plated_colors(row, :true_color).map(color => channels(color)) == [
    [224, 216, 188],
    [235, 194, 110],
    [227, 173, 84],
    [220, 154, 56],
    [180, 98, 28],
    [150, 79, 23],
    [44, 23, 12],
  ]
  expect plated_colors(row, :numbered_colors)
    == [230, 222, 214, 172, 130, 94, 234].map(number => Color.numbered(u8(number)))
}

test "on a plate, a browner cell is darker, however thick it is" {
  // A film is half transparent, so it takes twice as many shades to show in eight bits.
  (set, step) = each((3, 4), (10, 2), (60, 2))
  shades = each(0..=100 - step)
  row = [shades, shades + step].map(level => Cell { ..browned(level), set })
  shown = plated_colors(row, :true_color)
  expect channels(shown[1]).sum() < channels(shown[0]).sum()
}

test "in color, every mark stands out from the dosa around it and from the leaf" {
  sound = browned(each(0..=100))
  marks: List<Cell> = [
    Cell { ..sound, was_torn: true },
    Cell { ..sound, scraps: 5 },
    Cell { ..sound, wet: 10 },
    Cell { scraps: 5 },
  ]
  hole = Cell { was_torn: true }
  row = [sound, hole] + marks
  (shown, numbered) = (plated_colors(row, :true_color), plated_colors(row, :numbered_colors))
  for mark in 2..row.size {
    expect contrast(shown[mark], shown[0]) >= 20 and contrast(shown[mark], shown[1]) >= 20
    expect numbered[mark] != numbered[0] and numbered[mark] != numbered[1]
  }
}

test "the leaf shows through a hole" {
  medium = each(Medium.true_color, :numbered_colors)
  expect plated_colors([Cell { was_torn: true }], medium) == plated_colors([Cell {}], medium)
}

test "a scar is drawn at its own spot, and nowhere else" (index: u16) {
  scarred = grid.spots[index % grid.spots.size]
  for medium in [Medium.true_color, :numbered_colors] {
    var cells = List.filled(grid.spot_count, golden)
    before = colors(plate(cells), medium)
    cells[scarred].was_torn = true
    after = colors(plate(cells), medium)
    for spot in 0..grid.spot_count { expect (after[spot] != before[spot]) == (spot == scarred) }
  }
}

// Returns each way in which a tear can mark this cell.
fn marks_on(sound: Cell) -> List<Cell> {
  [
    Cell { was_torn: true },
    Cell { scraps: 5 },
    Cell { ..sound, was_torn: true },
    Cell { ..sound, scraps: 5 },
  ]
}

// The table's pictures are the smallest, and grow with the terminal.
type PictureColumns = Int where 14 <= it <= 100

test "every mark of a tear shows where it is, at any size and in any medium" (
  index: u16,
  columns: PictureColumns,
  medium: Medium,
) {
  marked = grid.spots[index % grid.spots.size]
  (x, y) = (marked % 43, marked / 43)
  rows = columns.ceil_div(2)
  var cells = List.filled(grid.spot_count, golden)
  whole = tiles.of_picture(plate(cells), (columns, rows), medium)
  for mark in marks_on(golden) {
    cells[marked] = mark
    torn = tiles.of_picture(plate(cells), (columns, rows), medium)
    expect torn != whole
    for row in 0..rows {
      for column in 0..columns {
        if torn[row][column] == whole[row][column] { continue }
        expect x * columns / 43 <= column <= (x + 1) * columns / 43
        expect y * rows / 43 - 1 <= row <= (y + 1) * rows / 43
      }
    }
  }
}

test "a dosa has the same colors on the griddle as on its plate" {
  var kitchen = new_breakfast()
  cook.prepare(edit kitchen, :masala, beat: 24)
  dosa = cook.dosa_in(kitchen)
  (bowl_x, bowl_y) = kitchen.ladle.position()

  // The background shows through a film, and the ladle covers what's under its rim.
  clear = grid.spots.filter(spot => {
    (x, y) = grid.offset(spot)
    dosa.cells[spot].depth() >= 6 and (F64(x) - bowl_x).hypot(F64(y) - bowl_y) > 4.0
  })

  expect clear.count(spot => dosa.cells[spot].scraps > 0) > 10
  for medium in [Medium.true_color, :numbered_colors] {
    (on_iron, on_leaf) = (colors(griddle(kitchen), medium), colors(plate(dosa.cells), medium))
    for spot in clear { expect on_iron[spot] == on_leaf[spot] }
  }
}

test "in color, the cool patch is blue and hot iron is red" {
  var kitchen = new_breakfast()
  hot = griddle(kitchen)
  _ = make(edit kitchen, :plain)
  kitchen.take_next_order()
  cool = griddle(kitchen)
  [hot_red, _, hot_blue] = channels(colors(hot, :true_color)[grid.center])
  [cool_red, _, cool_blue] = channels(colors(cool, :true_color)[grid.center])
  expect hot_red > hot_blue + 20 and cool_blue > cool_red + 20
  expect colors(hot, :numbered_colors)[grid.center] == :numbered(52)
  expect colors(cool, :numbered_colors)[grid.center] == :numbered(24)
}

// Returns the spots that are drawn with this symbol.
fn spots_with(symbol: Char, scene: Picture) -> List<Spot> {
  rows = tiles.of_picture(scene, (43, 43), :symbols)
  grid.spots.filter(spot => rows[spot / 43][spot % 43] == :symbol(symbol))
}

fn bare_pixel(hob: Griddle, spot: Spot, is_guide: Bool = false) -> Pixel {
  iron_pixel(hob.iron[spot], hob.heat_on_medium(spot), is_guide)
}

fn bare_iron(hob: Griddle) -> Picture {
  Picture.of(spot => if grid.is_on_griddle(spot) { bare_pixel(hob, spot) } else { blank })
}

fn after_flames(flames: [Flame], ticks: Int) -> Griddle {
  var hob = Griddle.new()
  for flame in flames {
    hob.set_flame(flame)
    for _ in 0..ticks { hob.tick_bare() }
  }

  hob
}

test "iron that's hotter than a medium flame makes it looks hotter, in every medium" {
  [usual, hotter, hottest] = [0, 100, 1000].map(ticks => bare_iron(after_flames([:high], ticks)))
    else panic("there are three")
  expect spots_with('~', usual).is_empty() and spots_with('~', hotter).size == grid.spots.size
  reds = [usual, hotter, hottest].map(scene => channels(colors(scene, :true_color)[grid.center])[0])
  expect reds[0] + 20 < reds[1] and reds[1] + 20 < reds[2]
  expect [usual, hotter, hottest].map(scene => colors(scene, :numbered_colors)[grid.center])
    == [:numbered(52), :numbered(88), :numbered(88)]
}

test "no change of flame looks like a cool patch" {
  hob = after_flames([each(Flame.all), each(Flame.all)], ticks: each(25, 300, 1500))
  expect spots_with('.', bare_iron(hob)).is_empty()
}

test "a dosa's cool patch shows at any flame, even one that has just changed, and then fades" {
  var hob = after_flames([each(Flame.all)], ticks: 1000), puddle = Dosa.pour()
  hob.set_flame(each(Flame.all))
  for _ in 0..250 {
    puddle.cook(hob.iron)
    hob.tick_under(puddle.cells)
  }

  scene = bare_iron(hob)
  patch = spots_with('.', scene)
  expect patch.size > 100 and patch.all(spot => grid.distance_squared(spot) <= 9 * 9)
  [red, _, blue] = channels(colors(scene, :true_color)[grid.center])
  expect blue > red + 20 and colors(scene, :numbered_colors)[grid.center] == :numbered(24)
  for _ in 0..500 { hob.tick_bare() }
  expect spots_with('.', bare_iron(hob)).is_empty()
}

test "the ring on the griddle is just outside the size of the current order" {
  var kitchen = new_breakfast()
  for order in copy kitchen.orders {
    wanted = order.dish.width.centimeters
    expect spots_with('\'', griddle(kitchen)) == grid.spots.filter(spot => {
      wanted.pow(2) <= 4 * grid.distance_squared(spot) < (wanted + 2).pow(2)
    })

    kitchen.pour()
    kitchen.serve()
    kitchen.take_next_order()
  }
}

test "the ladle is drawn where it presses, is red once it drags, and is ^ when it's lifted" {
  var kitchen = new_breakfast()
  cook.spiral(edit kitchen, :medium)
  (ticks, symbol, color) =
    each((0, '@', Color.rgb(116, 135, 154)), (200, '!', Color.rgb(240, 48, 32)))
  kitchen.adjust(:lift_or_lower)
  cook.wait(edit kitchen, ticks)
  expect spots_with(symbol, griddle(kitchen)).is_empty()
  lifted_rim = spots_with('^', griddle(kitchen))

  kitchen.adjust(:lift_or_lower)
  (rim, shown) = (spots_with(symbol, griddle(kitchen)), colors(griddle(kitchen), :true_color))
  pressed = kitchen.ladle.contacts().map(contact => contact.spot)
  expect rim.size > 15 and rim.all(spot => pressed.has(spot) and shown[spot] == color)
  expect lifted_rim == rim
}

test "in symbols, scars never hide the ladle" {
  var kitchen = new_breakfast()
  cook.spiral(edit kitchen, :giant, beat: 24)
  rim = spots_with('!', griddle(kitchen)) + spots_with('@', griddle(kitchen))
  shown = tiles.of_picture(griddle(kitchen), picture_size, :symbols)
  expect rim.size > 15
  for spot in rim {
    row = (2 * (spot / 43) + 1) * picture_size.1 / (2 * 43)
    expect shown[row][spot % 43] is :symbol('!' | '@')
  }
}

// Returns the griddle's picture as it would be with no ladle.
fn without_ladle(kitchen: Kitchen) -> Picture {
  dosa = cook.dosa_in(kitchen)
  Picture.of(spot => {
    if not grid.is_on_griddle(spot) { return blank }
    is_guide = is_on_guide(spot, cook.order(kitchen).dish.width)
    with_batter(bare_pixel(kitchen.griddle, spot, is_guide), dosa.cells[spot])
  })
}

test "a lifted ladle shows, unlike a lowered one, over batter and over bare iron" {
  var kitchen = new_breakfast()
  kitchen.pour()
  (lowered_taps, lifted_taps) = each((8, 0), (0, 14))
  for tap in 0..lowered_taps + lifted_taps {
    if tap == lowered_taps { kitchen.adjust(:lift_or_lower) }
    kitchen.adjust(:widen)
    cook.wait(edit kitchen, cook.good_beat)
  }

  if not kitchen.ladle.is_lifted { kitchen.adjust(:lift_or_lower) }
  medium = each(Medium.all)
  lifted = tiles.of_picture(griddle(kitchen), picture_size, medium)
  expect lifted != tiles.of_picture(without_ladle(kitchen), picture_size, medium)
  kitchen.adjust(:lift_or_lower)
  expect lifted != tiles.of_picture(griddle(kitchen), picture_size, medium)
}

type Taps = Int where 0 <= it <= 18
type Steps = Int where 0 <= it < 144
type Shades = Int where 0 <= it <= 100
type GriddleColumns = Int where 43 <= it <= 86

fn lowered_ladle(taps: Taps, steps: Steps) -> Ladle {
  var ladle = Ladle.new()
  for _ in 0..taps {
    ladle.adjust(:widen)
    for _ in 0..16 { ladle.step() }
  }

  for _ in 0..steps { ladle.step() }
  ladle
}

fn lifted(take ladle: Ladle) -> Ladle {
  ladle.adjust(:lift_or_lower)
  ladle
}

// Returns the tiles, row after row, of these cells on evenly heated iron.
fn drawn_under(
  ladle: Ladle?,
  cells: [Cell],
  iron: Heat,
  columns: Int,
  medium: Medium,
  drag: Size = 0,
) -> List<Tile> {
  scene = Picture.of(spot => {
    under = with_batter(iron_pixel(iron, iron, false), cells[spot])
    if ladle is some(held) { with_ladle(under, spot, held, drag) } else { under }
  })

  tiles.of_picture(scene, (columns, columns.ceil_div(2)), medium).join([])
}

// A slight change of true color doesn't count.
fn looks_different(a: Tile, b: Tile) -> Bool {
  if a is :colors(:rgb(..), _) and (a, b) is (:colors(upper, lower), :colors(above, below)) {
    return max(contrast(upper, above), contrast(lower, below)) >= 30
  }

  a != b
}

fn differences(a: [Tile], b: [Tile]) -> List<Int> {
  List.filled_by(a.size, at => at).filter(at => looks_different(a[at], b[at]))
}

test "over anything, a ladle shows where it is, and whether it's lifted, lowered or dragging" (
  taps: Taps,
  steps: Steps,
  shades: Shades,
  iron: Heat,
  columns: GriddleColumns,
  medium: Medium,
) {
  ladle = lowered_ladle(taps, steps)
  (bowl_x, bowl_y) = ladle.position()
  sound = browned(shades)
  sheets = ([Cell {}, Cell { wet: 40 }, sound] + marks_on(sound)).map(
    cell => List.filled(grid.spot_count, cell)
  )
  for cells in sheets + [shapes.tattered(steps, shades)] {
    bare = drawn_under(none, cells, iron, columns, medium)
    looks = [(lifted(ladle), 0), (ladle, 0), (ladle, 100)].map(
      ((held, drag)) => drawn_under(held, cells, iron, columns, medium, drag)
    )
    for which, look in looks {
      expect differences(look, looks[(which + 1) % 3]).size >= 4
      shown = differences(look, bare)
      expect shown.size >= 4
      for at in shown {
        x = (F64(at % columns) + 0.5) * 43.0 / F64(columns) - 21.5
        y = (F64(at / columns) + 0.5) * 43.0 / F64(columns.ceil_div(2)) - 21.5
        expect (x - bowl_x).hypot(y - bowl_y) < 5.0
      }
    }
  }
}

test "a lifted ladle hides no mark of a tear" (
  taps: Taps,
  steps: Steps,
  index: u16,
  shades: Shades,
  iron: Heat,
  columns: GriddleColumns,
  medium: Medium,
) {
  ladle = lowered_ladle(taps, steps)
  contacts = ladle.contacts()
  var cells = List.filled(grid.spot_count, browned(shades))
  whole = drawn_under(lifted(ladle), cells, iron, columns, medium)
  for mark in marks_on(browned(shades)) {
    cells[contacts[index % contacts.size].spot] = mark
    torn = drawn_under(lifted(ladle), cells, iron, columns, medium)
    expect torn != whole
    for at, tile in drawn_under(none, cells, iron, columns, medium) {
      if tile is :symbol(symbol) and symbol is 'x' | ',' | ' ' | '.' | '~' {
        expect torn[at] == tile or torn[at] == :reversed(symbol)
      }
    }
  }
}
