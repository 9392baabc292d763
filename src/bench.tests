const relay = """
  # A comment, and then a blank line.

  waist 0.5 mm
  plane 25 cm   # A plane may come before the gaps that reach it.
  gap 100 mm
  lens -50 mm
  gap 0.2 m
  """

test "elements keep their order and their line numbers" {
  bench = parse(each(Text(relay), relay.replace("\n", "\r\n")))
  expect bench.waist == 0.0005 and bench.wavelength == helium_neon
  expect bench.layout.planes == [Plane { line: 4, at: 0.25 }]
  expect bench.layout.elements == [
    Element { line: 5, part: :gap(0.1) },
    Element { line: 6, part: :lens(-0.05) },
    Element { line: 7, part: :gap(0.2) },
  ]
}

expect parse("{relay}\nwavelength 1064 nm").wavelength == 0.000_001_064
expect parse("gap 1 m") fails Missing.waist

test "a bad line is refused by its number" {
  cases: List<(Str, Problem)> = [
    ("mirror 5 mm", :unknown_keyword),
    ("gap 5mm", :malformed(:gap)),
    ("lens 5 mm thick", :malformed(:lens)),
    ("gap five mm", :bad_length(:not_a_number)),
    ("gap 5 in", :bad_length(:unknown_unit)),
    ("plane 1e9 m", :bad_length(:too_long)),
    ("wavelength 0 nm", :not_positive(:wavelength)),
    ("waist 1 mm", :repeated(:waist)),
    ("lens 0 mm", :zero_focal_length),
    ("gap -1 nm", :negative_gap),
    ("plane -1 nm", :plane_outside(0.3)),
    ("plane 300.001 mm", :plane_outside(0.3)),
  ]
  (line, problem) = each(cases)
  expect parse("{relay}\n{line}\n") fails Refusal(refusal)
    and refusal == Refusal { line: 8, problem }
}
