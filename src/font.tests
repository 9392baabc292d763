import shading { black, white }

// Shows the text's dots as #.
fn drawn(text: Str) -> Text {
  ink = Pixel.of(white)
  var picture = Picture(width(text), digit_height, Pixel.of(black))
  write(edit picture, text, 0, 0, ink)
  var lines = List.filled(7, Text(""))
  for row, edit line in lines {
    for column in 0..6 * text.char_count() {
      line.push(if picture.get(2 * column + 1, 2 * row) == ink { '#' } else { '.' })
    }
  }

  lines.join("\n")
}

test "text is drawn from the sheet, two pixels to a dot" {
  expect drawn("1 ²") == """
    ..#..........##...
    .##............#..
    ..#...........#...
    ..#..........###..
    ..#...............
    ..#...............
    .###..............
    """
}

// The tests that read labels learn their shapes from the sheet, so they wouldn't notice a swap.
test "each character of a number looks like itself" {
  expect drawn("0123456789.-+e") == """
    .###....#....###...###.....#..#####...##..#####..###...###..........................
    #...#..##...#...#.#...#...##..#......#........#.#...#.#...#...............#.........
    #..##...#.......#.....#..#.#..####..#........#..#...#.#...#...............#....###..
    #.#.#...#......#....##..#..#......#.####....#....###...####........###..#####.#...#.
    ##..#...#.....#.......#.#####.....#.#...#..#....#...#.....#...............#...#####.
    #...#...#....#....#...#....#..#...#.#...#..#....#...#....#...##...........#...#.....
    .###...###..#####..###.....#...###...###...#.....###...##....##................###..
    """
}
