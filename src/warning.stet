// What a run that succeeds warns of, and how to tell its user.
import ./beam { Beam }
import ./bench { Bench }
import ./chart
import ./exposure { Intensity, Scale }
import ./mix { Mix }
import ./picture_name
import ./tracing { Stop, Trace }

pub type Warning =
  | too_steep(line: Int)
  | old_pictures(names: List<Text>)
  | too_bright(line: Int, over: Overexposure)

// The numbers of the planes that are brighter than the scale, in order, and the highest of their
// tops.
pub data Overexposure { numbers: List<Int>, highest: Intensity }

pub fn Warning.message(self) -> Text {
  match self {
    :too_steep(line) => "line {line}: warning: the beam is too steep for paraxial optics"
    :old_pictures(names) => "warning: not from this bench: {names.join(", ")}"
    :too_bright(line, over) => {
      pictures = over.numbers.map(picture_name.of_plane).join(", ")
      "line {line}: warning: brighter than the scale, "
        + "up to {chart.top_label(over.highest)} W/mm2: {pictures}"
    }
  }
}

// A run's warnings, in the order that they're printed. `tops` has where each plane's intensity plot
// ends, and `names` has what's in the folder.
pub fn due(bench: Bench, trace: Trace, tops: [Intensity], names: [Text]) -> List<Warning> {
  var warnings = List<Warning>()
  if first_steep_line(bench, trace) is some(line) { warnings.push(:too_steep(line)) }

  old_pictures = leftovers(names, bench.layout.planes.size)
  if not old_pictures.is_empty() { warnings.push(:old_pictures(old_pictures)) }

  if bench.scale is some(scale) and overexposure(tops, scale.top) is some(over) {
    warnings.push(:too_bright(scale.line, over))
  }

  warnings
}

// In radians. All of the formulas assume paraxial optics, which doesn't hold for a steeper beam.
const max_steepness = 0.2

pub fn first_steep_line(bench: Bench, trace: Trace) -> Int? {
  if is_too_steep(trace.input, bench.mix) { return bench.waist.line }
  trace.stops.first_where(stop => is_steep_lens(stop, bench.mix))?.line
}

fn is_steep_lens(stop: Stop, mix: Mix) -> Bool {
  stop.part is :lens(_) and is_too_steep(stop.beam, mix)
}

// A mode of order k spreads sqrt(2k + 1) times as fast as the fundamental.
fn is_too_steep(beam: Beam, mix: Mix) -> Bool {
  beam.divergence() * F64(2 * mix.highest_given_order + 1).sqrt() > max_steepness
}

// The names that are those of planes that the bench doesn't have, in order of number.
pub fn leftovers(names: [Text], plane_count: Int) -> List<Text> {
  // No number begins with 0, so a longer name has a greater one.
  names.filter(name => is_leftover(name, plane_count)).sorted_by(name => (name.size, name[..]))
}

fn is_leftover(name: Str, plane_count: Int) -> Bool {
  digits = picture_name.plane_digits(name) else return false
  number = digits.to_int() else return true  // It's too large for an Int.
  number > plane_count
}

// `tops` has where each plane's intensity plot ends. Returns none if no plot goes past the scale.
pub fn overexposure(tops: [Intensity], scale: Scale) -> Overexposure? {
  // Every plot that goes past the scale is named, once and in order, and no other is.
  claim (result is none) == every top in tops { top <= scale }
  claim if result is some(over) {
    over.numbers == range_list(1, tops.size + 1).filter(number => tops[number - 1] > scale)
  }

  // Every plot fits under the highest, which is one of them.
  claim if result is some(over) {
    (every top in tops { top <= over.highest }) and any top in tops { top == over.highest }
  }

  highest = try tops.max_by(top => top)
  if highest <= scale { return none }
  var numbers = List<Int>()
  for index, top in tops {
    if top > scale { numbers.push(index + 1) }
  }

  Overexposure { numbers, highest }
}
