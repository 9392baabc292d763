import ./bench as bench_file
import ./stretch as stretches
import ./tracing { Trace }

fn sites_of(lines: Str) -> List<Site> {
  bench = bench_file.parse("{lines}\nmode 0 0 weight 1 phase 0 deg")
  sites(bench.layout.planes, stretches.along(bench, Trace(bench)))
}

test "a waist at either end of its stretch is reached, and is flat unless the next lens is there" {
  cases: List<(Str, Site)> = [
    ("at 0 mm", Site { at: 0, is_flat: true }),
    ("at 0 mm\nlens 1 m", Site { at: 0 }),
    ("at -1 nm\ngap 5 mm\nlens 1 m", Site { at: 0, is_flat: true }),
    ("at 5.000001 mm\ngap 5 mm", Site { at: 0.005, is_flat: true }),
    ("at 4.999999 mm\ngap 5 mm\nlens 1 m", Site { at: 0.005 }),
    ("at 4.999998 mm\ngap 5 mm\nlens 1 m", Site { at: 0.004_999_998, is_flat: true }),
  ]
  (rest, site) = each(cases)
  expect sites_of("plane waist 0\nwaist 1 mm {rest}") == [site]
}

test "a waist that's outside its stretch isn't reached, even if it's on the bench" {
  text = "plane waist 0\nwaist 1 mm at 5.000002 mm\ngap 5 mm\n{each("", "lens 1 m\ngap 1 m")}"
  expect sites_of(text) fails Refusal(refusal)
    and refusal == Refusal { line: 1, problem: :waist_not_reached(0.005_000_002, 0, 0.005) }
}

test "a waist past the last doesn't exist, however large its number" {
  number = each("2", "9223372036854775807", "+99999999999999999999")
  expect sites_of("waist 1 mm\nlens 1 m\nplane 0 m\nplane waist {number}") fails Refusal {
    line: 4,
    problem: :no_such_waist(1),
  }
}
