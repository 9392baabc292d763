import ./bench
import ./diffraction { position, samples }
import ./hermite
import ./tracing { Trace }

test "the field's size and phase are what the Huygens-Fresnel integral gives" {
  setup = bench.parse("{diffraction.mix_text}\n{each(diffraction.layouts)}")
  beam = Trace(setup).beam_at(setup.layout.length)
  radius = beam.wavefront_radius() else panic("these benches don't end at a waist")
  pattern = Pattern(setup.mix, beam)
  expected = diffraction.output_field(setup)
  for row in 0..samples by 7 {
    y = position(row)
    line = pattern.line(hermite.values(pattern.highest_order, y / pattern.unit))
    for column in 0..samples by 7 {
      x = position(column)
      field = line.field(hermite.values(pattern.highest_order, x / pattern.unit))
      model = diffraction.flattened(expected[row][column], x, y, beam.wavelength, radius)
      expect field.re.is_near(model.re * pattern.unit, 1e-6)
      expect field.im.is_near(model.im * pattern.unit, 1e-6)
    }
  }
}
