const red = Pixel { color: shading.srgb(0xff0000), ink: :dragging_ladle }
const blue = Pixel { color: shading.srgb(0x0000ff), ink: :cool_iron }

fn drawn(picture: Picture, size: (Int, Int), medium: Medium) -> Frame {
  var frame = Frame.new(size)
  picture.draw(edit frame, medium)
  frame
}

test "a picture is scaled to its frame, the right way up" {
  corner =
    Picture.of(spot => if grid.offset(spot).0 > 0 and grid.offset(spot).1 < 0 { red } else { blue })
  expect drawn(corner, (4, 2), :symbols).text().lines() == ["..!!", "...."]
}

test "each character holds two colors, one above the other" {
  halves = Picture.of(spot => if grid.offset(spot).1 < 0 { red } else { blue })
  expect drawn(halves, (2, 1), :true_color).runs()[0][0].style
    == Style { color: :rgb(255, 0, 0), background: :rgb(0, 0, 255) }
  expect drawn(halves, (2, 1), :numbered_colors).runs()[0][0].style
    == Style { color: :numbered(196), background: :numbered(24) }
}
