import math { pi }
import ./bench as bench_file
import ./benches { sites_of }
import ./font
import ./reading { Image }

fn side_view_of(bench: Bench) -> Picture { draw(bench, Trace(bench), sites_of(bench)) }

fn picture_of(text: Str) -> Picture {
  side_view_of(bench_file.parse("waist 1 mm\nmode 0 0 weight 1 phase 0 deg\n{text}"))
}

fn brightness(picture: Picture, plot: Area, column: Int, row: Int) -> Int {
  pixel = picture.get(plot.left + column, plot.top + row)
  Int(pixel.red) + pixel.green + pixel.blue
}

// Returns 1 if the brightest pixel in a column is above the axis, -1 if below, and 0 if on it.
fn bright_side(picture: Picture, plot: Area, column: Int) -> Int {
  brightest = List
      .filled_by(rows, row => brightness(picture, plot, column, row))
      .find_max_by(value => value)
    else panic("a plot has rows")
  (rows / 2 - brightest).sign()
}

test "a lobe crosses the axis at a focus, in the plot for its own direction" {
  (orders, crossing, even) = each(("0 1", from_side, from_above), ("1 0", from_above, from_side))
  picture = picture_of("mode {orders} weight 1 phase 0 deg\nlens 100 mm\ngap 200 mm")
  expect bright_side(picture, crossing, 100) == 1
  expect bright_side(picture, crossing, columns - 100) == -1
  for row in 0..rows {
    expect brightness(picture, even, 100, row) == brightness(picture, even, 100, rows - 1 - row)
  }
}

test "a focus that's thinner than a pixel is the top of the range, and no column is dark" {
  picture = picture_of("lens 5 mm\ngap 20 mm")
  expect brightness(picture, from_side, columns / 4, rows / 2) == 3 * 255
  for column in 0..columns {
    expect brightness(picture, from_side, column, rows / 2) > 200
  }
}

test "the plot is tall enough for a beam that's widest in the middle of the bench" {
  picture = picture_of("lens -100 mm\ngap 300 mm\nlens 150 mm\ngap 200 mm")
  for column in 10..columns by 20 { expect brightness(picture, from_side, column, 0) < 15 }
}

test "no column of either plot loses light off its edges" {
  orders = each("0 0", "2 40")
  bench = bench_file.parse("""
    waist 1 mm
    mode {orders} weight 1 phase 0 deg
    lens -100 mm
    gap 300 mm
    lens 150 mm
    gap 400 mm
    """)
  pixel_height = 2000 * half_height(bench, Trace(bench)) / F64(rows)
  for column in expose(bench, Trace(bench)).intensities.chunks(rows) {
    expect column.sum(intensity => intensity * pixel_height).is_near(1, 1e-4)
  }
}

test "a bench with no length shows the input beam" {
  expect brightness(picture_of(""), from_side, 500, rows / 2) == 3 * 255
}

test "lenses and planes are marked where they stand" {
  picture = picture_of("gap 280.5 mm\nlens 1 m\ngap 839.5 mm\nplane 700.5 mm")  // A column is 1 mm.
  expect picture.get(from_side.left + 280, from_side.top) == marks.Kind.lens.ink
  expect picture.get(from_side.left + 700, from_side.top) == marks.Kind.plane.ink
}

test "the color bar's labels undo the curve" {
  curve = LogCurve { gain: each(5.0, 1300.0) }
  level: Level = each(0.0, 0.001, 0.4, 1.0)
  expect curve.lower(curve.lift(level)).is_near(level, 1e-12)
}

// The textbook's radius of a beam that has a lens at its waist, with z in Rayleigh ranges and the
// result in waists. The lens's focal length is a quarter of a Rayleigh range.
fn focused_radius(z: F64) -> F64 { (1 - 4 * z).hypot(z) }

test "a Gaussian that's read by the picture's own axes and bar has its true width and brightness" {
  (waist, rayleigh_range) = each((2e-4, 3e-3), (1.0, 4000.0), (5e4, 1e9))  // In millimeters.
  bench = bench_file.parse("""
    waist {waist} mm
    wavelength {pi * waist * waist / rayleigh_range} mm
    mode 0 0 weight 1 phase 0 deg
    lens {rayleigh_range / 4} mm
    gap {rayleigh_range * 0.7} mm
    """)
  image = Image(side_view_of(bench))
  [upper, bar_frame, lower] = image.frames() else panic("there are two plots and a bar")
  (along, bar) = (image.bottom_axis(lower), image.bar(bar_frame))
  expect along.pixel(0) == lower.left
  expect (along.pixel(rayleigh_range * 0.7) - lower.right()).abs() <= 1

  // A pixel holds the mean over its height, so the top is a little under the narrowest waist's
  // peak.
  peak = (2 / pi).sqrt() / (waist * focused_radius(4.0 / 17))
  expect 0.99 * peak < bar.top() <= peak

  for plot in [upper, lower] {
    up = image.left_axis(plot)
    for x in plot.left + 1..plot.right() by 40 {
      radius = waist * focused_radius(along.value(x) / rayleigh_range)
      for y in plot.top..plot.bottom() by 3 {
        expected = (2 / pi).sqrt() / radius * (-2 * (up.value(y) / radius).powi(2)).exp()
        (low, high) = bar.bounds(image.get(x, y))
        expect 0.97 * low <= expected <= 1.03 * high
      }
    }
  }
}

test "the plots say what they show, and the marks say what they are" {
  image = Image(picture_of("gap 1 m\nlens -75 mm\ngap 1 m\nplane 1.5 m\nplane 0.5 m"))
  expect image.title() == "intensity from the side (y) and from above (x), in W/mm for a 1 W beam"
  expect image.text(0, from_side.left, from_side.top - 23) == "y (mm)"
  expect image.text(0, from_above.left, from_above.top - 23) == "x (mm)"
  expect image.text(0, from_above.right(), from_above.bottom() + 43) == "z (mm)"

  along = image.bottom_axis(from_above)
  for (z, rise, label) in [(1000.0, 45, "f=-75"), (1500.0, 23, "1"), (500.0, 23, "2")] {
    expect image.text(along.pixel(z) - 40, along.pixel(z) + 40, from_side.top - rise) == label
  }
}

test "the beam shows in every column, for any mode and however tight its focus" {
  orders = each("0 0", "100 1")
  focal_length = each("1e-3", "1e-12")
  bench = bench_file.parse("""
    waist 1 m
    mode {orders} weight 1 phase 0 deg
    lens {focal_length} m
    gap {focal_length} m
    gap {focal_length} m
    """)
  picture = side_view_of(bench)
  for plot in [from_side, from_above] {
    // The first column has the lens's mark.
    for column in 1..columns {
      shades = List.filled_by(rows, row => brightness(picture, plot, column, row))
      expect shades.any(shade => shade > 200)
    }
  }
}

test "a long row of lenses doesn't paint over the beam" {
  // The weak lenses are closer together than the columns, as the slices of a graded rod would be.
  picture = picture_of("lens 100 mm\n" + "gap 1 mm\nlens 1000 m\n".repeat(1200))

  // At the far end the beam's radius is 9 mm, and the plot reaches 19 mm from the axis.
  for plot in [from_side, from_above] {
    expect List.filled_by(8, back => columns - 1 - back).any(column => {
      brightness(picture, plot, column, 0) < 15 and brightness(picture, plot, column, 90) > 60
    })
  }
}

// The columns from the last lens. They're on both sides of where a line becomes a tick, and of
// where two labels touch.
table Spacing | columns: Int {
  in_contact  | 0
  next_column | 1
  half_a_line | 4
  last_tick   | 7
  first_line  | 8
  near        | 30
  apart       | 72
  clear       | 90
  far         | 108
}

type Lenses = List<Spacing> where it.size <= 10

test "whatever the lenses' spacing, a label tells of every lens that its line stands for" (
  lenses: Lenses,
) {
  // A column is 1 mm. Each lens is in the middle of one, and has a focal length of its own.
  var text = "gap 0.5 mm\n", places = List<Int>(), column = 0
  for index, spacing in lenses {
    text.add("gap {spacing.columns} mm\nlens {900 + index} mm\n")
    column += spacing.columns
    places.push(from_side.left + column)
  }

  image = Image(picture_of("{text}gap {columns - 1 - column}.5 mm"))

  // This row is above the ticks, so it has only the lines.
  lines = List
    .filled_by(columns, index => from_side.left + index)
    .filter(x => image.get(x, from_side.top - 31) == marks.Kind.lens.ink)

  var labels = List<Text>(), taken_to = 0
  for index, x in lines {
    next_line = lines.get(index + 1) else image.width
    count = places.count(place => x <= place < next_line)
    own = places.find(x) else panic("a line has no lens")
    label: Text = if count == 1 { "f={900 + own}" } else { "{count} lenses" }
    (left, right) = (x - font.width(label) / 2, x + font.width(label) / 2)
    if left < taken_to { continue }
    expect image.text(left, right, from_side.top - 45) == label
    labels.push(label)
    taken_to = right + font.width(" ")
  }

  expect lines.is_empty() == lenses.is_empty()
  expect image.text(0, image.width, from_side.top - 45) == labels.join(" ")
}

test "a plane's line keeps its own number, however many planes crowd it" {
  image = Image(picture_of("gap 1 m\nplane 501 mm\nplane 500 mm\nplane 500 mm"))
  expect image.text(from_side.left, from_side.right(), from_side.top - 23) == "2"
}

test "the label of a great many lenses fits at either end of the bench" {
  lenses = "lens 1000 m\nlens -1000 m\n".repeat(5000)
  image = Image(picture_of("{lenses}gap 1 m\n{lenses}"))
  expect image.text(0, image.width, from_side.top - 45) == "10000 lenses 10000 lenses"
}
