import ./bench as bench_file
import ./benches { gaussian }
import ./picture { Pixel }
import ./reading { Image, Plot }
import ./tracing { Trace }

const middle = side / 2

fn input_pattern(lines: Str) -> Pattern {
  bench = gaussian(lines)
  Pattern(bench.mix, Trace(bench).input)
}

fn pattern_at_end(text: Str) -> Pattern {
  bench = bench_file.parse("waist 1 mm\nmode 0 0 weight 1 phase 0 deg\n{text}")
  Pattern(bench.mix, Trace(bench).beam_at(bench.layout.length))
}

fn picture_at_end(text: Str) -> Picture { draw(pattern_at_end(text), "").picture }

// The pixel that's this far right of the beam's axis, and this far above it.
fn pixel_at(picture: Picture, plot: Area, right: Int, up: Int) -> Pixel {
  picture.get(plot.left + middle + right, plot.top + middle - up)
}

test "the top of a Gaussian's range is 2 / (pi w^2), on the axis" {
  pattern = pattern_at_end("")
  expect expose(sample(pattern), pattern).top.is_near(2 / pi, 1e-12)
  expect pixel_at(draw(pattern, "").picture, intensity_plot, 0, 0) == palette.heat(1)
}

test "a lobe that's to the right or above swaps sides after half a turn of Gouy phase" {
  (orders, right, up) = each(("1 0", 50, 0), ("0 1", 0, 50))
  mode = "mode {orders} weight 1 phase 0 deg"
  before = picture_at_end(mode)
  after = picture_at_end("{mode}\ngap 1 m\nlens 1 m\ngap 2 m\nlens 1 m\ngap 1 m")
  expect pixel_at(before, intensity_plot, right, up).red > 250
  expect pixel_at(before, intensity_plot, -right, -up).red < 20
  expect pixel_at(after, intensity_plot, right, up).red < 20
  expect pixel_at(after, intensity_plot, -right, -up).red > 250
}

test "the phase plot shows a quarter turn between two modes as opposite hues" {
  picture = picture_at_end("mode 1 0 weight 10 phase 90 deg")
  ahead = pixel_at(picture, phase_plot, 60, 0)
  behind = pixel_at(picture, phase_plot, -60, 0)
  expect ahead.green > 200 and ahead.blue < 50
  expect behind.blue > 200 and behind.green < 50
}

test "each plot says what it shows, and in what units" {
  image = Image(draw(pattern_at_end(""), "plane 7").picture)
  expect image.title() == "plane 7"
  for (plot, heading) in [
    (intensity_plot, "y (mm) intensity (W/mm² for a 1 W beam)"),
    (phase_plot, "y (mm) phase (deg), less wavefront curvature"),
  ] {
    expect image.text(plot.left - 100, plot.right(), plot.top - 23) == heading
    expect image.text(plot.left, plot.right(), plot.bottom() + 43) == "x (mm)"
  }
}

test "the brightest pixel isn't over the top that the bar states" {
  image = Image(draw(input_pattern("waist 0.79778 mm"), "").picture)  // The peak is 1.00026.
  expect image.cross_section().intensity.bar.top() >= 2 / (pi * 0.79778 * 0.79778)
}

test "the x axis of a tight focus has labels that can be told apart" {
  image = Image(draw(input_pattern("wavelength 266 nm\nwaist 0.28 um"), "").picture)
  labels = image.text(0, intensity_plot.right(), intensity_plot.bottom() + 17)
  expect labels.words().all(word => word.to_float() is not none)
}

test "a Gaussian reads true by its own axes and bar, with no scale, under one or over one" {
  waist = each(3e-9, 0.02, 1.0, 7e8)  // In millimeters.
  peak = 2 / (pi * waist * waist)
  shares: List<F64?> = [none, 0.01, 0.5, 0.998, 1.002, 3]
  scale = each(shares).map(share => Scale(peak * share))
  drawn = draw(input_pattern("waist {waist} mm"), "", scale)
  image = Image(drawn.picture)
  Plot { area, across, up, bar } = image.cross_section().intensity

  top = max(peak, scale else 0)
  expect top <= bar.top() < top + top / 1000
  expect drawn.top.is_near(top, top * 1e-12)
  for y in area.top..area.bottom() by 24 {
    for x in area.left..area.right() by 24 {
      expected = peak * (-2 * (across.value(x).hypot(up.value(y)) / waist).powi(2)).exp()
      expect bar.value(image.get(x, y)).is_near(expected, top / 100)
    }
  }
}

test "a plane that's brighter than the scale is drawn as if there were none" {
  pattern = pattern_at_end("")  // The peak is 0.63662.
  expect draw(pattern, "", each(1e-30, 0.6366)).picture.ppm() == draw(pattern, "").picture.ppm()
}
