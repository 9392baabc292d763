import shading { black, white }

test "text is drawn from the sheet, two pixels to a dot" {
  ink = Pixel.of(white)
  var picture = Picture(width("1 ²"), digit_height, Pixel.of(black))
  write(edit picture, "1 ²", 0, 0, ink)
  drawn = List.filled_by(7, row => {
    List
      .filled_by(18, column => if picture.get(2 * column + 1, 2 * row) == ink { "#" } else { "." })
      .join("")
  })

  expect drawn.join("\n") == """
    ..#..........##...
    .##............#..
    ..#...........#...
    ..#..........###..
    ..#...............
    ..#...............
    .###..............
    """
}
