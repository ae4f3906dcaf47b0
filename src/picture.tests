fn painted(picture: Picture, zoom: Size) -> Frame {
  var frame = Frame.new((picture.width * zoom, picture.height * zoom / 2))
  picture.paint(edit frame, zoom)
  frame
}

fn blank(width: Size, height: Size) -> Picture { Picture.new(width, height, (_, _) => :blue) }

test "two rows of pixels share a row of cells" {
  var picture = blank(4, 2)
  picture.stamp(0, 0, ["w.ww", ".ww."])
  expect painted(picture, 1).text().lines() == ["▀▄█▀"]
  expect painted(picture, 2).text().lines() == ["██  ████", "  ████"]
}

test "a sprite is clipped at every edge, and doesn't wrap around" {
  var picture = blank(3, 2)
  picture.stamp(-1, -1, ["ww", "ww"])
  picture.stamp(2, 1, ["ww", "ww"])
  expect painted(picture, 1).text().lines() == ["▄ ▀"]
}

test "a highlight recolors only the fur" {
  var picture = blank(1, 2)
  picture.stamp(0, 0, ["b", "k"], fur: :yellow)
  expect painted(picture, 1).runs()[0][0].style
    == Style { color: :yellow, background: :rgb(20, 16, 16) }
}
