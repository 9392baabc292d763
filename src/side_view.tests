import ./bench as bench_file

fn picture_of(text: Str) -> Picture {
  bench = bench_file.parse("waist 1 mm\nmode 0 0 weight 1 phase 0 deg\n{text}")
  draw(bench, Trace(bench))
}

fn brightness(picture: Picture, plot: Area, column: Int, row: Int) -> Int {
  pixel = picture.get(plot.left + column, plot.top + row)
  Int(pixel.red) + pixel.green + pixel.blue
}

// Returns 1 if the brightest pixel in a column is above the axis, -1 if below, and 0 if on it.
fn bright_side(picture: Picture, plot: Area, column: Int) -> Int {
  brightest = List
      .filled_by(rows, row => brightness(picture, plot, column, row))
      .find_max_by(value => value)
    else panic("a plot has rows")
  (rows / 2 - brightest).sign()
}

test "a lobe crosses the axis at a focus, in the plot for its own direction" {
  (orders, crossing, even) = each(("0 1", from_side, from_above), ("1 0", from_above, from_side))
  picture = picture_of("mode {orders} weight 1 phase 0 deg\nlens 100 mm\ngap 200 mm")
  expect bright_side(picture, crossing, 100) == 1
  expect bright_side(picture, crossing, columns - 100) == -1
  for row in 0..rows {
    expect brightness(picture, even, 100, row) == brightness(picture, even, 100, rows - 1 - row)
  }
}

test "a focus that's thinner than a pixel is the top of the scale, and no column is dark" {
  picture = picture_of("lens 5 mm\ngap 20 mm")
  expect brightness(picture, from_side, columns / 4, rows / 2) == 3 * 255
  for column in 0..columns {
    expect brightness(picture, from_side, column, rows / 2) > 200
  }
}

test "the plot is tall enough for a beam that's widest in the middle of the bench" {
  picture = picture_of("lens -100 mm\ngap 300 mm\nlens 150 mm\ngap 200 mm")
  for column in 10..columns by 20 { expect brightness(picture, from_side, column, 0) < 15 }
}

test "a bench with no length shows the input beam" {
  expect brightness(picture_of(""), from_side, 500, rows / 2) == 3 * 255
}

test "lenses and planes are marked where they stand" {
  picture = picture_of("gap 280.5 mm\nlens 1 m\ngap 839.5 mm\nplane 700.5 mm")  // A column is 1 mm.
  expect picture.get(from_side.left + 280, from_side.top) == marks.Kind.lens.ink
  expect picture.get(from_side.left + 700, from_side.top) == marks.Kind.plane.ink
}

test "the color bar's labels undo the scale's curve" {
  scale = LogScale { gain: each(5.0, 1300.0) }
  level: Level = each(0.0, 0.001, 0.4, 1.0)
  expect scale.lower(scale.lift(level)).is_near(level, 1e-12)
}
