import ./benches { gaussian, sites_of }

const relay = """
  # A comment, and then a blank line.

  waist 0.5 mm
  plane 25 cm   # A plane may come before the gaps that reach it.
  gap 100 mm
  lens -50 mm
  gap 0.2 m
  mode 0 0 weight 3 phase 0 deg
  """

fn Plane.place(self) -> Length {
  :place(at) = @target else panic("its place was typed")
  at
}

test "elements keep their order and their line numbers" {
  bench = parse(each(Text(relay), relay.replace("\n", "\r\n")))
  expect bench.waist.radius == 0.0005 and bench.wavelength == helium_neon
  expect bench.layout.planes == [Plane { line: 4, target: :place(0.25) }]
  expect bench.layout.elements == [
    Element { line: 5, part: :gap(0.1) },
    Element { line: 6, part: :lens(-0.05) },
    Element { line: 7, part: :gap(0.2) },
  ]
}

expect parse("{relay}\nwavelength 1064 nm").wavelength == 0.000_001_064
expect parse("gap 1 m") fails Missing.waist
expect parse(each("waist 1 mm", "waist 1 mm\nmode 0 0 weight 0 phase 0 deg")) fails Missing.light

test "a mode has its orders, its share of the amplitude and its phase" {
  phase = each("90 deg", "-270 deg", "1.5707963267948966 rad")
  mode = parse("{relay}\nmode 2 100 weight 4 phase {phase}").mix.modes[1]
  expect mode.m == 2 and mode.n == 100
  expect mode.weight.is_near(0.8, 1e-15) and mode.phase.is_near(tau / 4, 1e-15)
}

test "a bad line is refused by its number" {
  cases: List<(Str, Problem)> = [
    ("mirror 5 mm", :unknown_keyword),
    ("gap 5mm", :malformed(:gap)),
    ("lens 5 mm thick", :malformed(:lens)),
    ("gap five mm", :bad_length(:not_a_number)),
    ("gap 5 in", :bad_length(:unknown_unit)),
    ("plane 1e9 m", :bad_length(:too_long)),
    ("wavelength 0 nm", :not_positive(:wavelength)),
    ("waist 1 mm", :repeated(:waist)),
    ("mode 1 0 1 90", :malformed(:mode)),
    ("mode 0 0 weight 1 phase 0 deg", :repeated(:mode)),
    ("mode -1 0 weight 1 phase 0 deg", :bad_order),
    ("mode 0 101 weight 1 phase 0 deg", :bad_order),
    ("mode 1 0 weight -1 phase 0 deg", :bad_weight),
    ("mode 1 0 weight 1e999 phase 0 deg", :bad_weight),
    ("mode 1 0 weight 1 phase nan deg", :bad_phase),
    ("mode 1 0 weight 1 phase 1 turn", :bad_phase),
    ("plane waist", :bad_waist_number),
    ("plane waist -1", :bad_waist_number),
    ("plane waist -99999999999999999999", :bad_waist_number),
    ("plane waist +", :bad_waist_number),
    ("plane waist 1.5", :bad_waist_number),
    ("plane waist 1 mm", :bad_waist_number),
    ("plane gouy 90", :bad_phase),
    ("plane gouy inf deg", :bad_phase),
    ("plane gouy 1 turn", :bad_phase),
    ("lens 0 mm", :zero_focal_length),
    ("gap -1 nm", :negative_gap),
    ("plane -1 nm", :plane_outside(0.3)),
    ("plane 300.001 mm", :plane_outside(0.3)),
  ]
  (line, problem) = each(cases)
  expect parse("{relay}\n{line}\n") fails Refusal(refusal)
    and refusal == Refusal { line: 9, problem }
}

// Few values, so that planes often fall on or just past the end of the bench.
type Millimeters = Int where -1 <= it <= 6
type Line = blank | commented_out | unreadable | lens | gap(Millimeters) | plane(Millimeters)

fn Line.text(self) -> Text {
  match self {
    :blank => " "
    :commented_out => "# gap -1 mm"
    :unreadable => "gap"
    :lens => "lens -5 mm"
    :gap(millimeters) => "gap {millimeters} mm # plane -1 mm"
    :plane(millimeters) => "\tplane  {1000 * millimeters} um"
  }
}

// The rule in NOTES.md for which line is refused.
fn expected_refusal(lines: [Line]) -> Refusal? {
  if lines.find(:unreadable) is some(index) {
    return Refusal { line: index + 1, problem: :malformed(:gap) }
  }

  if lines.find(:gap(-1)) is some(index) {
    return Refusal { line: index + 1, problem: :negative_gap }
  }

  end = lines.sum(line => if line is :gap(millimeters) { Int(millimeters) } else { 0 })
  index = try lines.find_where(line => line is :plane(at) and (at < 0 or at > end))
  Refusal { line: index + 1, problem: :plane_outside(length.read("{end}", "mm")) }
}

test "a file is refused at its first bad line, and is otherwise read in full" (lines: List<Line>) {
  // Mending each refused line in turn reaches the problems behind it, and then a sound bench.
  var left = lines
  loop {
    text =
      (left.map(line => line.text()) + ["waist 1 mm", "mode 0 0 weight 1 phase 0 deg"]).join("\n")
    if expected_refusal(left) is some(expected) {
      expect parse(text) fails Refusal(refusal) and refusal == expected
      left[expected.line - 1] = :blank
      continue
    }

    layout = parse(text).layout
    expect layout.elements.size == left.count(line => line is :lens | :gap(_))
    expect layout.planes.size == left.count(line => line is :plane(_))
    for plane in layout.planes {
      expect left[plane.line - 1] is :plane(at) and length.in_millimeters(plane.place()) == "{at}"
    }

    break
  }
}

test "a wavelength that's given twice is refused" {
  expect parse("wavelength 1 um\n{relay}\nwavelength 1 um") fails Refusal {
    line: 10,
    problem: :repeated(:wavelength),
  }
}

test "an input phase is wrapped into one turn" {
  phase = each("450 deg", "-630 deg", "3600000000000090 deg", "7.853981633974483 rad")
  mode = parse("{relay}\nmode 1 0 weight 1 phase {phase}").mix.modes[1]
  expect mode.phase.is_near(tau / 4, 1e-14)
}

// Up to a million either way, with three decimal places.
type Thousandths = Int where -1_000_000_000 <= it <= 1_000_000_000

test "a mode starts with the phase that its line gives, sign and all, in either unit" (
  thousandths: Thousandths,
  m: Order,
  n: Order,
) {
  (unit, radians_per_unit) = each(("rad", 1.0), ("deg", tau / 360))
  written = each(thousandths, -thousandths)
  phase = parse("waist 1 mm\nmode {m} {n} weight 2 phase {written}e-3 {unit}").mix.modes[0].phase

  // It points the same way as the angle that's written, and is within one turn.
  radians = F64(written) / 1000 * radians_per_unit
  expect phase.cos().is_near(radians.cos(), 1e-9) and phase.sin().is_near(radians.sin(), 1e-9)
  expect 0 <= phase < tau
}

// A gap with up to 17 digits, as a script prints a float. It's digits times 10^(shift - 30) meters.
type Digits = Int where 0 <= it < 100_000_000_000_000_000
type Shift = Int where 0 <= it <= 13
type FineGap { digits: Digits, shift: Shift }

test "however many digits the gaps have, places on the bench are where they are on paper" (
  gaps: List<FineGap>,
) {
  var text = "waist 1 mm\nmode 0 0 weight 1 phase 0 deg\n", on_paper: i128 = 0
  for gap in gaps {
    on_paper += i128(gap.digits) * 10.pow(gap.shift)
    text.add("gap {gap.digits}e{gap.shift - 30} m\nplane {on_paper}e-27 mm\n")
  }

  // A plane at the end of a gap is exactly there, so it's on the bench and meets any lens there.
  layout = parse(text).layout
  for index, plane in layout.planes {
    expect plane.place() == layout.elements[..index + 1].sum(element => element.length())
  }

  picometer = 10.pow(18)
  expect parse("{text}plane {on_paper + picometer}e-30 m") fails Refusal {
    problem: :plane_outside(_),
    ..,
  }
}

test "a comment that ends with a bare carriage return doesn't hide the next line" {
  expect parse("{relay}\n# pasted from another file\rgap -5 mm") fails Refusal {
    line: 10,
    problem: :negative_gap,
  }
}

// The last is what CR LF becomes when a script on Windows writes it as text.
table Ending | text: Str {
  unix       | "\n"
  windows    | "\r\n"
  old_mac    | "\r"
  doubled    | "\r\r\n"
}

fn outcome(text: Str) -> (Bench?, Refusal?) {
  bench = parse(text) catch Refusal(refusal) { return (none, refusal) }
  (bench, none)
}

test "a file means the same, and has the same line numbers, however its lines end" (
  lines: List<(Line, Ending)>,
) {
  var plain = "waist 1 mm\nmode 0 0 weight 1 phase 0 deg\n"
  var mixed = copy plain
  for (line, ending) in lines {
    plain.add("{line.text()}\n")
    mixed.add("{line.text()}{ending.text}")
  }

  expect outcome(mixed) == outcome(plain)
}

// Some tenths of a picometer, and then a few hairs more or less. Sums of these often land on a half
// or a whole picometer, or just to one side of it.
type Tenths = Int where 1 <= it <= 25
type Hairs = Int where -2 <= it <= 2
type TinyLength { tenths: Tenths, hairs: Hairs }
type TinyGaps = List<TinyLength> where it.size <= 100

// A hair is 10^-35 of a picometer.
const hairs_per_picometer: i128 = 100_000_000_000_000_000_000_000_000_000_000_000

fn TinyLength.in_hairs(self) -> i128 { hairs_per_picometer / 10 * @tenths + @hairs }

fn nearest_picometer(hairs: i128) -> i128 {
  (hairs + hairs_per_picometer / 2) / hairs_per_picometer
}

test "a plane and the end of each gap are at the nearest picometer, and a half goes up" (
  gaps: TinyGaps,
  plane: TinyLength,
) {
  var text = "waist 1 mm\nmode 0 0 weight 1 phase 0 deg\n", on_paper: i128 = 0
  for gap in gaps {
    on_paper += gap.in_hairs()
    text.add("gap {gap.in_hairs()}e-47 m\n")
    layout = parse("{text}plane {on_paper}e-44 mm").layout
    expect i128(layout.length.units) == nearest_picometer(on_paper)
    expect layout.planes[0].place() == layout.length
  }

  text.add("plane {plane.in_hairs()}e-38 nm")
  if nearest_picometer(plane.in_hairs()) <= nearest_picometer(on_paper) {
    expect i128(parse(text).layout.planes[0].place().units) == nearest_picometer(plane.in_hairs())
  } else {
    expect parse(text) fails Refusal { problem: :plane_outside(_), .. }
  }
}

test "a wavelength, a waist and a focal length are rounded away from zero" (tiny: TinyLength) {
  written = "{tiny.in_hairs()}e-47 m"
  bench =
    parse("wavelength {written}\nwaist {written}\nlens -{written}\nmode 0 0 weight 1 phase 0 deg")
  expect i128(bench.waist.radius.units) == (tiny.in_hairs() - 1) / hairs_per_picometer + 1
  expect bench.wavelength == bench.waist.radius
  expect bench.layout.elements[0].part is :lens(focal_length)
    and focal_length == -bench.waist.radius
}

test "the waist's place may be anywhere, and is 0 if it's left out" {
  cases: List<(Str, Length)> = [
    ("", 0),
    ("at 250 mm", 0.25),
    ("at -10 cm", -0.1),
    ("at 0.30000000000000004 m", 0.3),
    ("at -1e6 m", -1_000_000),
  ]
  (place, expected) = each(cases)
  bench = parse("waist 0.3 mm {place}\nmode 0 0 weight 1 phase 0 deg")
  expect bench.waist.radius == 0.0003 and bench.waist.at == expected
}

test "a waist with a bad place is refused by its line" {
  cases: List<(Str, Problem)> = [
    ("1 mm at", :malformed(:waist_at)),
    ("1 mm at 5", :malformed(:waist_at)),
    ("1mm at 5 mm", :malformed(:waist_at)),
    ("1 at", :bad_length(:unknown_unit)),
    ("0 mm at 5mm", :not_positive(:waist)),
    ("1 mm on 5 mm", :malformed(:waist)),
    ("1 mm at 5 mm at 6 mm", :malformed(:waist_at)),
    ("1 mm at five mm", :bad_length(:not_a_number)),
    ("1 mm at -2e6 m", :bad_length(:too_long)),
    ("0 mm at 5 mm", :not_positive(:waist)),
  ]
  (arguments, problem) = each(cases)
  expect parse("gap 1 m\nwaist {arguments}") fails Refusal(refusal)
    and refusal == Refusal { line: 2, problem }
}

expect parse(relay).scale is none

test "a scale may be on any line, in either spelling, and is all that its line changes" {
  (number, expected) = each(
    ("4", 4.0),
    ("+.25", 0.25),
    ("1E2", 100.0),
    ("1e-30", 1e-30),
    ("0.00100e-27", 1e-30),
    ("1.00000000000000000001e-30", 1e-30),
    ("9.99999999999999999999e29", 1e30),
    ("1000000000000000000000000000000", 1e30),
  )
  line = "scale {number} {each("W/mm2", "W/mm²")}  # for every run"
  lines = relay.lines()
  at = each(0..=lines.size)
  (above, below) = (lines[..at].map(text => "{text}\n").join(""), lines[at..].join("\n"))
  expect parse("{above}{line}\n{below}")
    == Bench { ..parse("{above}\n{below}"), scale: ScaleLine { line: at + 1, top: expected } }
}

test "any other scale is an unreadable line, so it's named before a negative gap" {
  arguments = each(
    "",
    "4",
    "W/mm2",
    "4W/mm2",
    "4 W/cm2",
    "4 w/mm2",
    "4 W/mm^2",
    "4 W/mm2 W/mm2",
    "four W/mm2",
    "nan W/mm2",
    "inf W/mm2",
    "0 W/mm2",
    "-4 W/mm2",
    "9e-31 W/mm2",
    "2e30 W/mm2",
    "9.99999999999999999999e-31 W/mm2",
    "1000000000000000000000000000001 W/mm2",
    "1e99999999999999999999 W/mm2",
    "1e-99999999999999999999 W/mm2",
  )
  expect parse("gap -1 mm\nscale {arguments}") fails Refusal { line: 2, problem: :bad_scale }
}

// Every way to write this many of these words.
fn phrases(words: [Str], length: Int) -> List<Text> {
  if length == 0 { return [""] }
  phrases(words, length - 1).flat_map(start => words.map(word => "{start} {word}"))
}

test "an example is a sound line of the same kind, and places a waist just if the line tried to" {
  keyword = each(Keyword.all)
  for arguments in phrases(["1", "mm", "1mm", "at", "at1", "#"], each(0..=6)) {
    (_, some(refused)) = outcome("{keyword.name}{arguments}\nunreadable") else panic("one is bad")
    (_, some(advice)) = refused.message().cut_text("expected a line such as ") else continue
    example = advice.trim_chars("`")
    expect example.starts_with("{keyword.name} ")
    expect parse("{example}\nunreadable") fails Refusal { line: 2, .. }

    has_place = keyword is :waist and arguments.cut('#').0.words().has("at")
    expect example.words().has("at") == has_place
  }
}

// Each number in a bench file that can't be negative is at the N of one of these.
const never_negative: List<Text> = [
  "wavelength N nm",
  "waist N mm",
  "mode N 1 weight 1 phase 0 deg",
  "mode 1 N weight 1 phase 0 deg",
  "mode 1 0 weight N phase 0 deg",
  "gap N mm",
  "plane N mm",
  "plane waist N",
  "plane gouy N deg",
  "plane gouy N rad",
  "scale N W/mm2",
]

// The message for a bench that begins with this line, or none if it's accepted.
fn refusal_of(line: Str) -> Text? {
  _ = sites_of(gaussian("{line}\nwaist 1 mm\ngap 1 m")) catch Refusal(e) { return e.message() }
  none
}

type Significand = Int where 1 <= it <= 999
type Zeros = Int where 0 <= it <= 1000

test "a number that can't be negative is refused by its line if it's written so, however small" (
  digits: Significand,
  zeros: Zeros,
) {
  for line in never_negative {
    for number in [
      "-{digits}e-{zeros}",
      "-0.{"0".repeat(zeros)}{digits}",
      "-{digits}e-1{"0".repeat(zeros)}",
    ] {
      expect refusal_of(line.replace("N", number)) is some(message)
        and message.starts_with("line 1: ")
    }
  }
}

test "a zero with a minus sign is 0" {
  (line, zero) = (each(never_negative), each("0", "00", "0.000", ".0", "0e5", "0e-999"))
  expect refusal_of(line.replace("N", "-{zero}")) == refusal_of(line.replace("N", zero))
}
