import math { pi }
import ./bench as bench_file { Bench }
import ./diffraction { position, samples }
import ./length
import ./tracing { Trace }

test "the field's size and phase are what the Huygens-Fresnel integral gives" {
  expect_diffracted_field(bench_file.parse("{diffraction.mix_text}\n{each(diffraction.layouts)}"))
}

fn expect_diffracted_field(bench: Bench) {
  beam = Trace(bench).beam_at(bench.layout.length)
  radius = beam.wavefront_radius() else panic("these benches don't end at a waist")
  pattern = Pattern(bench.mix, beam)
  expected = diffraction.output_field(bench)
  for row in 0..samples by 7 {
    y = position(row)
    line = pattern.line(hermite.values(pattern.highest_drawn_order, y / pattern.unit))
    for column in 0..samples by 7 {
      x = position(column)
      field = line.field(hermite.values(pattern.highest_drawn_order, x / pattern.unit))
      model = diffraction.flattened(expected[row][column], x, y, beam.wavelength, radius)
      expect field.re.is_near(model.re * pattern.unit, 1e-6)
      expect field.im.is_near(model.im * pattern.unit, 1e-6)
    }
  }
}

test "the widths are those of the Huygens-Fresnel integral's light" {
  bench = bench_file.parse("{diffraction.mix_text}\n{each(diffraction.layouts)}")
  pattern = Pattern(bench.mix, Trace(bench).beam_at(bench.layout.length))
  (by_x, by_y) = diffraction.projections(diffraction.output_field(bench))
  expect pattern.half_width().is_near(diffraction.half_width(by_x), 1e-10)
  expect pattern.transposed().half_width().is_near(diffraction.half_width(by_y), 1e-10)
}

test "a pure mode is sqrt(2m + 1) times as wide as the fundamental" (m: Order, n: Order) {
  bench = bench_file.parse("waist 1 mm\nmode {m} {n} weight 1 phase 0 deg")
  pattern = Pattern(bench.mix, Trace(bench).input)
  expect pattern.half_width().is_near(F64(2 * m + 1).sqrt() * 1e-3, 1e-15)
}

// The model of diffraction stops at order 3. This mix needs every order up to 100, each with its
// right shape, sign and Gouy phase, or the spot would break up.
test "a Gaussian that's far off the axis stays one spot, and follows its ray" {
  var text = "waist 0.1 mm\n", weight = 1.0
  for m in 0..=100 {
    text.add("mode {m} 0 weight {weight} phase 0 deg\n")
    weight *= 6.5 / F64(m + 1).sqrt()  // These are the weights of a spot that's 6.5 waists off.
  }

  // The ray is level until the lens, and then aims at its focus.
  (past_lens, height) = each((0, 1.0), (30, 0.7), (100, 0.0), (250, -1.5))
  bench = bench_file.parse("{text}gap 40 mm\nlens 100 mm\ngap {past_lens} mm")
  beam = Trace(bench).beam_at(bench.layout.length)
  (pattern, radius) = (Pattern(bench.mix, beam), beam.radius())
  expect pattern.half_width().is_near(radius, radius * 1e-6)

  line = pattern.line(hermite.values(100, 0))
  for step in -200..=200 {
    x = pattern.reach() * F64(step) / 200
    expected = (-2 * ((x - 0.65e-3 * height) / radius).powi(2)).exp() / pi
    expect line.field(hermite.values(100, x / pattern.unit)).power().is_near(expected, 1e-6)
  }
}

test "a mode with no weight changes nothing, not even the zoom" {
  text = "waist 1 mm\nmode 1 0 weight 1 phase 0 deg"
  (without, with_dark) =
    (bench_file.parse(text), bench_file.parse("{text}\nmode 9 50 weight 0 phase 1 rad"))
  beam = Trace(without).input
  expect Pattern(with_dark.mix, beam) == Pattern(without.mix, beam)
}

test "a beam that arrives converging or spreading has its given phases at the start" {
  modes = diffraction.mix_text.replace("0.25 mm", "0.25 mm at {each(200, -100)} mm")
  bench =
    bench_file.parse("{modes}\n{each("", "gap 300 mm", "gap 100 mm\nlens 150 mm\ngap 150 mm")}")
  expect_diffracted_field(bench)
}

// Few orders, so that modes are often one or two apart and interfere.
type LowOrder = Int where 0 <= it <= 4
type Tenths = Int where 0 <= it <= 10
type Degrees = Int where 0 <= it < 360
type Modes = List<(LowOrder, LowOrder, Tenths, Degrees)> where it.size <= 12

fn mix_of(modes: Modes, lowest: Order) -> Mix {
  var by_orders = Map.of_pairs([((0, 0), Mode { m: lowest, n: 0, weight: 0.5, phase: 0 })])
  for (m, n, tenths, degrees) in modes {
    if m == 0 and n == 0 { continue }
    by_orders[(m, n)] = Mode {
      m: lowest + m,
      n,
      weight: F64(tenths) / 10,
      phase: F64(degrees).to_radians(),
    }
  }

  Mix.of(by_orders.values()) else panic("the first mode has weight")
}

test "any mix is as narrow as is said, where it's said to be, and narrower nowhere" (modes: Modes) {
  mix = mix_of(modes, each(0, 96))
  input = Beam { ..Beam.at_waist(1e-6, 3e-4), past_waist: each(0.0, -0.25) }
  beam = each(input, input.after_gap(0.15).after_lens(0.1), input.after_gap(2).after_lens(-0.3))
  narrowest = Spread(Pattern(mix, input)).narrowest(beam)
  (there, least) = (beam.after_gap(narrowest.offset), narrowest.half_width)
  expect Pattern(mix, there).half_width().is_near(least, least * 1e-11)

  for ranges in [1e-4, 0.01, 0.3, 1, 5, 1000] {
    ahead = Pattern(mix, there.after_gap(ranges * beam.rayleigh_range)).half_width()
    behind = Pattern(mix, there.after_gap(-ranges * beam.rayleigh_range)).half_width()
    expect ahead > least and ahead.is_near(behind, ahead * 1e-9)
  }
}

test "a pure mode is narrowest exactly at the waist" (m: Order, n: Order) {
  mix = bench_file.parse("waist 1 mm\nmode {m} {n} weight 1 phase 40 deg").mix
  input = Beam.at_waist(1e-6, 1)
  beam = input.after_gap(3).after_lens(1e5)
  expect Spread(Pattern(mix, input)).narrowest(beam).offset == -beam.past_waist
}

test "the Huygens-Fresnel integral's light is narrowest where the mix is said to be" {
  bench = bench_file.parse("{diffraction.mix_text}\ngap 100 mm\nlens 200 mm\ngap 400 mm")
  trace = Trace(bench)
  narrowest = Spread(Pattern(bench.mix, trace.input)).narrowest(trace.beam_at(0.1))
  [before, there, after] = [-0.01, 0, 0.01].map(step => {
    at = length.read("{0.1 + narrowest.offset + step}", "m")
    diffraction.half_width(diffraction.projections(diffraction.field_at(bench, at)).0)
  }) else panic("there are three")

  expect there.is_near(narrowest.half_width, 1e-10)
  expect before > there and before.is_near(after, 1e-10)
}
