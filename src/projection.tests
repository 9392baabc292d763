import ./bench as bench_file
import ./diffraction { samples, spacing }
import ./tracing { Trace }

test "a column is the Huygens-Fresnel integral's light, added up along x" {
  bench = bench_file.parse("{diffraction.mix_text}\n{each(diffraction.layouts)}")
  pattern = Pattern(bench.mix, Trace(bench).beam_at(bench.layout.length))
  column = Projector(pattern.highest_drawn_order).column(pattern, samples, spacing)
  expected = diffraction.output_field(bench)
    .reversed()
    .map(row => row.sum(value => value.power()) * spacing / 1000)

  // A pixel holds the mean over its height, where the model has the value at its middle.
  peak = expected.max_by(value => value) else panic("there are samples")
  for row in 0..samples { expect column[row].is_near(expected[row], peak / 200) }
}

test "a column holds all of the light, however thin the beam is" {
  waist = each("1 mm", "30 um", "1 um", "0.001 nm")
  orders = each("0 0", "0 1", "1 0", "3 100")
  bench = bench_file.parse("waist {waist}\nmode {orders} weight 1 phase 0 deg")
  pattern = Pattern(bench.mix, Trace(bench).input)
  column = Projector(pattern.highest_drawn_order).column(pattern, 241, 1e-4)
  expect column.sum(intensity => intensity * 0.1).is_near(1, 1e-4)
}
