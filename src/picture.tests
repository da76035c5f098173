const red = Pixel { color: shading.srgb(0xff0000), symbol: 'r' }
const blue = Pixel { color: shading.srgb(0x0000ff), symbol: 'b' }

fn drawn(picture: Picture, size: (Int, Int), medium: Medium) -> Frame {
  var frame = Frame.new(size)
  picture.draw(edit frame, medium)
  frame
}

test "a picture is scaled to its frame, the right way up" {
  corner =
    Picture.of(spot => if grid.offset(spot).0 > 0 and grid.offset(spot).1 < 0 { red } else { blue })
  expect drawn(corner, (4, 2), :symbols).text().lines() == ["bbrr", "bbbb"]
}

test "each character holds two colors, one above the other" {
  halves = Picture.of(spot => if grid.offset(spot).1 < 0 { red } else { blue })
  expect drawn(halves, (2, 1), :colors).runs()[0][0].style
    == Style { color: :rgb(255, 0, 0), background: :rgb(0, 0, 255) }
}
