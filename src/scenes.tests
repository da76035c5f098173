import extra/tui { Frame }
import ./cook { make, new_kitchen }
import ./shapes { drawn }

// Returns the picture with one symbol for each spot.
fn symbols(scene: Picture) -> Text {
  var frame = Frame.new((grid.width, grid.width))
  scene.draw(edit frame, :symbols)
  frame.text()
}

test "a plate shows each cell's browning and marks" {
  row = [
    Cell { wet: 30 },
    Cell { wet: 3, set: 7 },
    Cell { set: 10 },
    Cell { set: 10, browning: 38 * batter.shade },
    Cell { set: 10, browning: 54 * batter.shade },
    Cell { set: 10, browning: 70 * batter.shade },
    Cell { set: 10, browning: 88 * batter.shade },
    Cell { was_torn: true },
    Cell { scraps: 10 },
    Cell { set: 10, was_torn: true },
  ]
  cells = drawn((x, y) => if y == 0 { row.get(x) else Cell {} } else { Cell {} })
  expect symbols(plate(cells)).trim() == "Oo-=+*# ,x"
}

test "a browner cell is drawn darker" {
  shade = each(0..100)
  expect browning_color(F32(shade + 1)).g < browning_color(F32(shade)).g
}

test "the griddle shows the last dosa's cool patch, and then the puddle and the ladle" {
  var kitchen = new_kitchen()
  expect symbols(griddle(kitchen)).count(".") == 0
  _ = make(edit kitchen, :plain)
  kitchen.take_next_order()
  expect 500 < symbols(griddle(kitchen)).count(".") < 900
  kitchen.pour()
  expect symbols(griddle(kitchen)).contains("OO@OOOOO@OO")
}
