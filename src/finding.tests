import ./bench as bench_file
import ./benches {
  Cells, Centimeters, Pairs, cells_text, gaussian, pairs_text, pairs_trace, sites_of,
}

test "a waist at either end of its stretch is reached, and is flat unless the next lens is there" {
  cases: List<(Str, Site)> = [
    ("at 0 mm", Site { at: 0, is_flat: true }),
    ("at 0 mm\nlens 1 m", Site { at: 0 }),
    ("at -1 nm\ngap 5 mm\nlens 1 m", Site { at: 0, is_flat: true }),
    ("at 5.000001 mm\ngap 5 mm", Site { at: 0.005, is_flat: true }),
    ("at 4.999999 mm\ngap 5 mm\nlens 1 m", Site { at: 0.005 }),
    ("at 4.999998 mm\ngap 5 mm\nlens 1 m", Site { at: 0.004_999_998, is_flat: true }),
  ]
  (rest, site) = each(cases)
  expect sites_of(gaussian("plane waist 0\nwaist 1 mm {rest}")) == [site]
}

test "a waist that's outside its stretch isn't reached, even if it's on the bench" {
  text = "plane waist 0\nwaist 1 mm at 5.000002 mm\ngap 5 mm\n{each("", "lens 1 m\ngap 1 m")}"
  expect sites_of(gaussian(text)) fails Refusal(refusal)
    and refusal == Refusal { line: 1, problem: :waist_not_reached(0.005_000_002, 0, 0.005) }
}

test "a waist past the last doesn't exist, however large its number" {
  number = each("2", "9223372036854775807", "+99999999999999999999")
  expect sites_of(gaussian("waist 1 mm\nlens 1 m\nplane 0 m\nplane waist {number}")) fails Refusal {
    line: 4,
    problem: :no_such_waist(1),
  }
}

test "a Gouy phase that's negative as written is refused, however small" {
  phase = "{each("-90", "-1e-12", "-1e-400", "-1e999")} {each("deg", "rad")}"
  expect sites_of(gaussian("waist 1 mm\ngap 1 m\nplane gouy {phase}")) fails Refusal {
    line: 3,
    problem: :negative_gouy,
  }
}

test "a Gouy phase of 0 is at the start, on any bench" {
  elements = each("", "gap 1 m", "lens 1 m\nlens 1 m\ngap 1 m")
  expect sites_of(gaussian("waist 1 mm at 2 m\n{elements}\nplane gouy {each("0", "-0.0")} deg"))
    == [Site { at: 0 }]
}

test "a Gouy phase that no gap could add isn't reached, and isn't wrapped" {
  phase = each("90 deg", "180 deg", "360 deg", "370 deg", "1e300 rad", "1e999 deg")
  expect sites_of(gaussian("waist 1 mm\ngap 1e6 m\nplane gouy {phase}")) fails Refusal {
    line: 3,
    problem: :gouy_not_reached(_),
  }
}

test "a Gouy phase is rounded to an end of its stretch before it's judged" {
  // The Rayleigh range is 1 mm, so this is the phase at the waist, 100 mm from the start.
  (elements, expected) = each(
    ("gap 100.0000009 mm\nlens 1 m\ngap 1 m", "100.0000009"),
    ("gap 99.9999991 mm\nlens 1 m\ngap 1 m", "99.9999991"),
    ("gap 100.0000011 mm", "100"),
    ("gap 100.0000009 mm", "100.0000009"),
    ("gap 99.9999991 mm", "99.9999991"),
    ("gap 99.9999991 mm\nlens 1 m", "99.9999991"),
  )
  text = "wavelength 3.141592654 mm\nwaist 1 mm at 100 mm\nplane gouy {100.0.atan()} rad"
  expect sites_of(gaussian("{text}\n{elements}")) == [Site { at: length.read(expected, "mm") }]
  expect sites_of(gaussian("{text}\ngap 99.9999989 mm")) fails Refusal {
    problem: :gouy_not_reached(_),
    ..,
  }
}

test "a waist or a phase that's at the bench's end on paper is on the bench" (cells: Cells) {
  planes = "plane waist {cells.size}\nplane gouy {90 * cells.size} deg"
  end = length.read("{2 * cells.sum(focus => Int(focus))}", "mm")
  expect sites_of(gaussian("waist {each("0.05", "2", "20")} mm\n{cells_text(cells)}{planes}"))
    == [Site { at: end, is_flat: true }, Site { at: end }]
}

type Degrees = Int where 0 <= it <= 500

test "on any bench, a Gouy phase is found where the beam passes it, or else it never does" (
  waist_at: Centimeters,
  pairs: Pairs,
  degrees: Degrees,
) {
  bench = bench_file.parse("plane gouy {degrees} deg\n{pairs_text(waist_at, pairs)}")
  trace = pairs_trace(waist_at, pairs) else return
  gouy = F64(degrees).to_radians()
  found = sites_of(bench) catch refusal {
    expect refusal is Refusal { line: 1, problem: :gouy_not_reached(_) }
    expect trace.beam_at(bench.layout.length).gouy < gouy
    return
  }

  beam = trace.beam_at(found[0].at)
  expect 0 <= found[0].at <= bench.layout.length
  expect beam.after_gap(-1e-9).gouy <= gouy <= beam.after_gap(1e-9).gouy
}
