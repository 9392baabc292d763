import math { pi }

fn weighted(weights: [Weight]) -> List<Mode> {
  List.filled_by(weights.size, m => Mode { m, n: 0, weight: weights[m], phase: 0 })
}

test "only the ratio of the weights matters" {
  factor = each(1.0, 1e-300, 1e300)
  mix = Mix.of(weighted([3 * factor, 0, 4 * factor])) else panic("that mix has light")
  for index, expected in [0.6, 0, 0.8] { expect mix.modes[index].weight.is_near(expected, 1e-15) }
}

expect Mix.of([]) is none
expect Mix.of(weighted([0, 0])) is none

test "higher orders slip ahead of the fundamental" {
  beam = Beam.at_waist(1e-6, 1e-3).after_gap(pi)  // One Rayleigh range gives 45 degrees.
  (m, n, degrees) = each((0, 0, 45.0), (1, 0, 90.0), (0, 1, 90.0), (2, 3, 270.0), (9, 0, 450.0))
  expect Mode { m, n, weight: 1, phase: 2 }.gouy(beam).to_degrees().is_near(degrees, 1e-12)
}
