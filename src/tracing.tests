import ./bench as bench_file
import ./layout { Element, FocalLength, Layout }
import ./length { Length, PositiveLength }

fn bench_of(elements: Str) -> Bench {
  bench_file.parse("waist 1 mm\n{elements}\nmode 0 0 weight 1 phase 0 deg")
}

fn trace_of(elements: Str) -> Trace { Trace(bench_of(elements)) }

test "the beam inside a gap is the one that a shorter gap would give" {
  whole = trace_of("gap 10 cm\nlens 20 cm\ngap 50 cm")
  expect whole.beam_at(0) == whole.input
  expect whole.beam_at(0.04) == trace_of("gap 4 cm").stops[0].beam
  expect whole.beam_at(0.35) == trace_of("gap 10 cm\nlens 20 cm\ngap 25 cm").stops[2].beam
  expect whole.beam_at(0.6) == whole.stops[2].beam
}

test "the beam at a stack of lenses has been through them all" {
  stack = trace_of("gap 10 cm\nlens 20 cm\ngap 0 m\nlens 20 cm\ngap 50 cm")
  expect stack.beam_at(0.1).wavefront_radius() is some(radius) and radius.is_near(-0.1, 1e-4)
}

test "a beam that runs away is refused where it does" {
  // Each pair widens the beam about a thousandfold, so the third takes 1 mm past 1,000 km.
  runaway = "lens -1 mm\ngap 1 m\n".repeat(200)
  expect trace_of(runaway) fails Refusal { line: 7, problem: :beam_too_wide }
}

test "on any bench the numbers stay finite, and the Gouy phase never goes back" (
  wavelength: PositiveLength,
  waist: PositiveLength,
  pairs: List<(FocalLength, Length)>,
) {
  var elements = List<Element>()
  for (focal_length, gap) in pairs {
    elements.push(Element { line: 1, part: :lens(focal_length) })
    elements.push(Element { line: 1, part: :gap(max(gap, -gap)) })
  }

  path = Trace(Bench {
    ..bench_of(""),
    wavelength,
    waist,
    layout: Layout(elements, []),
  }) catch Refusal { problem: :bench_too_long | :beam_too_wide, .. } {
    return
  }

  var gouy = 0.0
  for stop in path.stops {
    expect stop.beam.radius() > 0 and stop.beam.radius().is_finite()
    expect stop.beam.gouy >= gouy and stop.beam.gouy.is_finite()
    gouy = stop.beam.gouy
  }
}
