// Benches for tests to use or generate, and the way from one to its stretches and planes.
import ./bench as bench_file { Bench, WaistLine }
import ./finding { Site }
import ./layout { Element, FocalLength, Layout }
import ./length { Length, PositiveLength }
import ./rays { Ray }
import ./refusal { Refusal }
import ./stretch { Stretch }
import ./tracing { Trace }

// The bench that has these lines, and then the fundamental mode.
pub fn gaussian(lines: Str) -> Bench { bench_file.parse("{lines}\nmode 0 0 weight 1 phase 0 deg") }

pub fn stretches_of(bench: Bench) -> List<Stretch> { stretch.along(bench, Trace(bench)) }

pub fn sites_of(bench: Bench) -> List<Site> {
  finding.sites(bench.layout.planes, stretches_of(bench))
}

pub type Millimeters = Int where 1 <= it <= 2000

// Each of these goes from the front focal plane of a lens to its back one. That takes a waist to a
// waist, and adds a quarter turn.
pub type Cells = List<Millimeters> where 1 <= it.size <= 4

pub fn cells_text(cells: [Millimeters]) -> Text {
  cells.map(focus => "gap {focus} mm\nlens {focus} mm\ngap {focus} mm\n").join("")
}

pub type Centimeters = Int where -60 <= it <= 60
pub type Pairs = List<(Centimeters, Centimeters)> where it.size <= 6

// Each pair is a lens, unless its focal length would be 0, and then a gap.
pub fn pairs_text(waist_at: Centimeters, pairs: Pairs) -> Text {
  var text = "mode 0 0 weight 1 phase 0 deg\nwaist 0.3 mm at {waist_at} cm\n"
  for (focal_length, gap) in pairs {
    if focal_length != 0 { text.add("lens {focal_length} cm\n") }
    text.add("gap {gap.abs()} cm\n")
  }

  text
}

// Whether ray optics takes the beam's radius past 1,000 km, where a bench is refused.
fn is_too_wide(waist_at: Centimeters, pairs: Pairs) -> Bool {
  var ray = Ray(632.8e-9, 0.0003, F64(waist_at) / 100)
  for (focal_length, gap) in pairs {
    if focal_length != 0 { ray.bend(F64(focal_length) / 100) }
    ray.travel(F64(gap.abs()) / 100)
    if ray.radius() > 1e6 { return true }
  }

  false
}

// Returns none for a bench whose beam grows too wide, which has to be refused.
pub fn pairs_trace(waist_at: Centimeters, pairs: Pairs) -> Trace? {
  bench = bench_file.parse(pairs_text(waist_at, pairs))
  if not is_too_wide(waist_at, pairs) { return Trace(bench) }
  expect Trace(bench) fails Refusal { problem: :beam_too_wide, .. }
  none
}

test "six strong lenses can widen the beam until it's refused" {
  expect pairs_trace(0, [(1, 7), (1, 58), (1, 58), (1, 58), (1, 58), (1, 58)]) is not none
  expect pairs_trace(0, [(1, 8), (1, 58), (1, 58), (1, 58), (1, 58), (1, 58)]) is none
}

// A bench whose lengths are any that a file can give. Each pair is a lens and then a gap.
pub data Extreme {
  wavelength: PositiveLength,
  waist: PositiveLength,
  waist_at: Length,
  pairs: List<(FocalLength, Length)>,
}

// It has the modes of `base`. Returns none if it's too long, or if its beam grows too wide.
pub fn Extreme.traced(self, base: Bench) -> (Bench, Trace)? {
  var elements = List<Element>()
  for (focal_length, gap) in @pairs {
    elements.push(Element { line: 1, part: :lens(focal_length) })
    elements.push(Element { line: 1, part: :gap(max(gap, -gap)) })
  }

  bench = Bench {
    ..base,
    wavelength: @wavelength,
    waist: WaistLine { ..base.waist, radius: @waist, at: each(0, @waist_at) },
    layout: Layout(elements, []) catch Refusal { problem: :bench_too_long, .. } { return none },
  }

  trace = Trace(bench) catch Refusal { problem: :beam_too_wide, .. } { return none }
  (bench, trace)
}
