import ./bench as bench_file
import ./diffraction
import ./finding
import ./layout { Element, FocalLength, Layout, Plane }
import ./length { PositiveLength }
import ./refusal { Refusal }
import ./stretch as stretches

test "any bench that can be traced has a row for each stretch, and every size is above 0" (
  wavelength: PositiveLength,
  waist: PositiveLength,
  waist_at: Length,
  pairs: List<(FocalLength, Length)>,
) {
  var elements = List<Element>()
  for (focal_length, gap) in pairs {
    elements.push(Element { line: 1, part: :lens(focal_length) })
    elements.push(Element { line: 1, part: :gap(max(gap, -gap)) })
  }

  bench = Bench {
    ..bench_file.parse(diffraction.mix_text),
    wavelength,
    waist,
    waist_at: each(0, waist_at),
    layout: Layout(elements, []) catch Refusal { problem: :bench_too_long, .. } { return },
  }

  path = Trace(bench) catch Refusal { problem: :beam_too_wide, .. } { return }
  along = stretches.along(bench, path)
  printed = waist_table(Pattern(bench.mix, path.input), along)
  expect printed.lines().size == 2 + pairs.size + 1
  for row in printed.lines()[2..] {
    [_, _, _, _, w0, range, _, wx, _, wy] = row.words().list() else panic("a row has ten words")
    expect [w0, range, wx, wy].all(cell => cell.to_float() is some(size) and size > 0)
  }

  // However the phases crowd together, one that the beam has had is found.
  for stretch in along {
    plane = Plane { line: 1, target: :gouy((stretch.beam.gouy + stretch.end_gouy) / 2) }
    expect finding.sites([plane], along).size == 1
  }
}
