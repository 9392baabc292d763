import math { pi }
import ./bench as bench_file
import ./benches {
  Cells, Centimeters, Pairs, cells_text, gaussian, pairs_text, pairs_trace, stretches_of,
}

test "there's a stretch before the first lens and after each one, even with no length" {
  elements = "lens 1 m\ngap 1 m\ngap 2 m\nlens 1 m\nlens 2 m\ngap 1 m\nlens 1 m"
  ends =
    stretches_of(gaussian("waist 1 mm\n{elements}")).map(stretch => (stretch.start, stretch.end))
  expect ends == [(0, 0), (0, 3), (3, 3), (3, 4), (4, 4)]
  expect stretches_of(gaussian("waist 1 mm")).size == 1
}

test "a place within a nanometer of an end is put there, and any other at the nearest nanometer" {
  // In nanometers. The stretch ends at 100.3.
  (written, expected) = each(
    ("-1.501", "-2"),
    ("-1.001", "-1"),
    ("-1", "0"),
    ("1", "0"),
    ("1.001", "1"),
    ("50.499", "50"),
    ("50.501", "51"),
    ("99.299", "99"),
    ("99.3", "100.3"),
    ("101.3", "100.3"),
    ("101.301", "101"),
  )
  stretch = stretches_of(gaussian("waist 1 mm at {written} nm\ngap 100.3 nm"))[0]
  expect stretch.waist_place() == length.read(expected, "nm")
}

test "a place that's close to both ends goes to the nearer" {
  (written, expected) = each(("-0.1", "0"), ("0.3", "0"), ("0.5", "0.8"), ("0.9", "0.8"))
  stretch = stretches_of(gaussian("waist 1 mm at {written} nm\ngap 0.8 nm"))[0]
  expect stretch.waist_place() == length.read(expected, "nm")
}

test "a place is rounded once, and counts from the bench's start" {
  stretch = stretches_of(gaussian("waist 1 mm\ngap 0.3 nm\nlens 1 m\ngap 1 m"))[1]
  expect stretch.place(50.1999e-9) == 0.000_000_050
  expect stretch.place(50.2001e-9) == 0.000_000_051
}

test "a place is far if it's rounded to more than 1,000 km from the start" {
  stretch = stretches_of(gaussian("waist 1 m\ngap 1 m\nlens 1 m"))[1]
  expect stretch.place(999_999.000_000_000_3) == longest and stretch.place(-1_000_001) == -longest
  expect stretch.place(each(999_999.000_000_001, -1_000_001.000_000_001, 9e6, -1e300)) is none
}

test "a waist that's at the bench's end on paper is exactly there" (cells: Cells) {
  stretches = stretches_of(gaussian("waist {each("0.05", "2", "20")} mm\n{cells_text(cells)}"))
  last = stretches[cells.size]
  expect last.waist_place() == last.end
  expect last.end_gouy.is_near(F64(cells.size) * pi / 2, 1e-14)
}

test "a beam expander's waist is at its back focal plane" {
  last = stretches_of(gaussian("waist {each(2, 5, 20)} mm\n{cells_text([30, 300])}"))[2]
  expect last.waist_place() == 0.66
}

test "so is the waist of a beam that's expanded to hundreds of meters" {
  expect stretches_of(gaussian("waist 20 mm\n{cells_text([1, 51, 4, 1294])}"))[4].waist_place()
    == 2.7
}

test "on any bench, each stretch has the beam that was traced through it" (
  waist_at: Centimeters,
  pairs: Pairs,
) {
  bench = bench_file.parse(pairs_text(waist_at, pairs))
  trace = pairs_trace(waist_at, pairs) else return
  beams =
    [trace.input].list() + trace.stops.filter(stop => stop.part is :lens(_)).map(stop => stop.beam)
  stretches = along(bench, trace)
  expect stretches.size == beams.size
  for index, stretch in stretches {
    (beam, traced) = (stretch.beam, beams[index])
    expect beam.past_waist.is_near(traced.past_waist, 1e-9 * (1 + traced.rayleigh_range))
    expect beam.rayleigh_range.is_near(traced.rayleigh_range, 1e-9 * traced.rayleigh_range)
    expect beam.gouy.is_near(traced.gouy, 1e-9)
    expect stretch.end_gouy.is_near(trace.beam_at(stretch.end).gouy, 1e-9)
  }
}
