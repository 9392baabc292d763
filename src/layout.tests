fn gaps(lengths: [Length]) -> List<Element> {
  List.filled_by(lengths.size, index => Element { line: index + 1, part: :gap(lengths[index]) })
}

test "a plane may be at either end, even where floats would add up short" {
  layout = Layout(gaps([0.1, 0.7]), [Plane { line: 3, target: :place(each(0, 0.8)) }])
  expect layout.length == 0.8
}

test "a plane a picometer off either end is refused" {
  plane = Plane { line: 3, target: :place(each(-0.000_000_000_001, 0.800_000_000_001)) }
  expect Layout(gaps([0.1, 0.7]), [plane]) fails Refusal { line: 3, problem: :plane_outside(0.8) }
}

test "a negative gap is refused, and not a plane that it leaves outside" {
  expect Layout(gaps([0.5, -0.2, -0.1]), [Plane { line: 4, target: :place(0.4) }]) fails Refusal {
    line: 2,
    problem: :negative_gap,
  }
}

test "a negative focal length isn't a negative gap" {
  expect Layout([Element { line: 1, part: :lens(-0.05) }], []).length == 0
}

expect Layout(gaps([longest, 0, 1]), []) fails Refusal { line: 3, problem: :bench_too_long }
