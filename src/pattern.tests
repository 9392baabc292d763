import ./bench
import ./diffraction { position, samples }
import ./tracing { Trace }

test "the field's size and phase are what the Huygens-Fresnel integral gives" {
  setup = bench.parse("{diffraction.mix_text}\n{each(diffraction.layouts)}")
  beam = Trace(setup).beam_at(setup.layout.length)
  radius = beam.wavefront_radius() else panic("these benches don't end at a waist")
  pattern = Pattern(setup.mix, beam)
  expected = diffraction.output_field(setup)
  for row in 0..samples by 7 {
    y = position(row)
    line = pattern.line(hermite.values(pattern.highest_order, y / pattern.unit))
    for column in 0..samples by 7 {
      x = position(column)
      field = line.field(hermite.values(pattern.highest_order, x / pattern.unit))
      model = diffraction.flattened(expected[row][column], x, y, beam.wavelength, radius)
      expect field.re.is_near(model.re * pattern.unit, 1e-6)
      expect field.im.is_near(model.im * pattern.unit, 1e-6)
    }
  }
}

test "the widths are those of the Huygens-Fresnel integral's light" {
  setup = bench.parse("{diffraction.mix_text}\n{each(diffraction.layouts)}")
  pattern = Pattern(setup.mix, Trace(setup).beam_at(setup.layout.length))
  (by_x, by_y) = diffraction.projections(diffraction.output_field(setup))
  expect pattern.half_width().is_near(diffraction.half_width(by_x), 1e-10)
  expect pattern.transposed().half_width().is_near(diffraction.half_width(by_y), 1e-10)
}

test "a pure mode is sqrt(2m + 1) times as wide as the fundamental" (m: Order, n: Order) {
  setup = bench.parse("waist 1 mm\nmode {m} {n} weight 1 phase 0 deg")
  pattern = Pattern(setup.mix, Trace(setup).input)
  expect pattern.half_width().is_near(F64(2 * m + 1).sqrt() * 1e-3, 1e-15)
}
