import ./bench
import ./picture { Pixel }
import ./tracing { Trace }

const middle = side / 2

fn pattern_at_end(text: Str) -> Pattern {
  setup = bench.parse("waist 1 mm\nmode 0 0 weight 1 phase 0 deg\n{text}")
  Pattern(setup.mix, Trace(setup).beam_at(setup.layout.length))
}

fn picture_at_end(text: Str) -> Picture { draw(pattern_at_end(text), "") }

// The pixel that's this far right of the beam's axis, and this far above it.
fn pixel_at(picture: Picture, plot: Area, right: Int, up: Int) -> Pixel {
  picture.get(plot.left + middle + right, plot.top + middle - up)
}

test "the top of a Gaussian's scale is 2 / (pi w^2), on the axis" {
  pattern = pattern_at_end("")
  expect expose(sample(pattern), pattern).top.is_near(2 / pi, 1e-12)
  expect pixel_at(draw(pattern, ""), intensity_plot, 0, 0) == palette.heat(1)
}

test "a lobe that's to the right or above swaps sides after half a turn of Gouy phase" {
  (orders, right, up) = each(("1 0", 50, 0), ("0 1", 0, 50))
  mode = "mode {orders} weight 1 phase 0 deg"
  before = picture_at_end(mode)
  after = picture_at_end("{mode}\ngap 1 m\nlens 1 m\ngap 2 m\nlens 1 m\ngap 1 m")
  expect pixel_at(before, intensity_plot, right, up).red > 250
  expect pixel_at(before, intensity_plot, -right, -up).red < 20
  expect pixel_at(after, intensity_plot, right, up).red < 20
  expect pixel_at(after, intensity_plot, -right, -up).red > 250
}

test "the phase plot shows a quarter turn between two modes as opposite hues" {
  picture = picture_at_end("mode 1 0 weight 10 phase 90 deg")
  ahead = pixel_at(picture, phase_plot, 60, 0)
  behind = pixel_at(picture, phase_plot, -60, 0)
  expect ahead.green > 200 and ahead.blue < 50
  expect behind.blue > 200 and behind.green < 50
}
