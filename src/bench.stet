// Reads a bench file.
import decimal { Unbounded, Written }
import math { tau }
import ./exposure { Scale }
import ./layout { Element, FocalLength, Layout, Plane, Target }
import ./length { Length, LengthError, PositiveLength, Ruler }
import ./mix { Mix, Mode, Order, Weight }
import ./refusal { Form, Keyword, Missing, Problem, Refusal }

const helium_neon: PositiveLength = 0.000_000_632_8
const least_scale = Unbounded.read("1e-30") else panic("it's a number")
const greatest_scale = Unbounded.read("1e30") else panic("it's a number")

// The input beam's waist, and the line that sets it. `at` is where it would be, were no lens in the
// beam's way.
pub data WaistLine { line: Int, radius: PositiveLength, at: Length }

// The top of the cross-sections' intensity plots, and the line that sets it.
pub data ScaleLine { line: Int, top: Scale }

pub data Bench {
  wavelength: PositiveLength,
  waist: WaistLine,
  mix: Mix,
  layout: Layout,
  scale: ScaleLine?,
}

// What the lines so far have said.
type Draft {
  wavelength: PositiveLength? = none,
  waist: WaistLine? = none,
  modes: Map<(Order, Order), Mode> = Map(),
  elements: List<Element> = [],
  planes: List<Plane> = [],
  ruler: Ruler = Ruler(),
  scale: ScaleLine? = none,
}

pub fn parse(text: Str) -> Bench {
  var draft = Draft {}
  for index, line_text in lines_of(text) {
    line = index + 1
    (statement, _) = line_text.cut('#')
    words = statement.words().list()
    if words.is_empty() { continue }
    draft.add(line, words[0], words[1..]) catch problem { fail Refusal { line, problem } }
  }

  layout = Layout(draft.elements, draft.planes)
  waist = draft.waist else fail Missing.waist
  mix = Mix.of(draft.modes.values()) else fail Missing.light
  wavelength = draft.wavelength else helium_neon
  Bench { wavelength, waist, mix, layout, scale: draft.scale }
}

// A bare carriage return ends a line too, or a comment would run on over the next one.
fn lines_of(text: Str) -> List<Str> {
  text.lines().flat_map(line => line.trim_end_chars("\r").split('\r').list())
}

fn Draft.add(edit self, line: Int, first_word: Str, arguments: [Str]) {
  keyword = Keyword.from_name(first_word) else fail Problem.unknown_keyword
  if @is_repeat(keyword) { fail Problem.repeated(keyword) }
  match keyword {
    :wavelength => @wavelength = positive(keyword, read_length(:wavelength, arguments, length.read))
    :waist => @waist = read_waist(line, arguments)
    :mode => {
      mode = read_mode(arguments)
      if @modes.has((mode.m, mode.n)) { fail Problem.repeated(keyword) }
      @modes[(mode.m, mode.n)] = mode
    }
    :gap => {
      gap = read_length(:gap, arguments, (number, unit) => @ruler.read_gap(number, unit))
      @elements.push(Element { line, part: :gap(gap) })
    }
    :lens => {
      written = read_length(:lens, arguments, length.read)
      focal_length = FocalLength.of(written) else fail Problem.zero_focal_length
      @elements.push(Element { line, part: :lens(focal_length) })
    }
    :plane => @planes.push(Plane { line, target: read_target(arguments) })
    :scale => @scale = ScaleLine { line, top: read_scale(arguments) else fail Problem.bad_scale }
  }
}

// Whether a bench may have only one line of this kind, and already has it.
fn Draft.is_repeat(self, keyword: Keyword) -> Bool {
  match keyword {
    :wavelength => @wavelength is not none
    :waist => @waist is not none
    :scale => @scale is not none
    :mode | :gap | :lens | :plane => false
  }
}

// The words have to be a number and its unit. `read` decides how the length is rounded.
fn read_length(form: Form, words: [Str], read: fn(Str, Str) -> Length fails LengthError) -> Length {
  [number, unit] = words else fail Problem.malformed(form)
  read(number, unit) catch e { fail Problem.bad_length(e) }
}

fn positive(keyword: Keyword, written: Length) -> PositiveLength {
  PositiveLength.of(written) else fail Problem.not_positive(keyword)
}

fn read_waist(line: Int, arguments: [Str]) -> WaistLine {
  // A line with an `at` anywhere was meant to have a place, even if the word isn't where it
  // belongs.
  form = if arguments.has("at") { Form.waist_at } else { Form.waist }
  has_place = arguments is [_, _, "at", ..]
  radius_words = if has_place { arguments[..2] } else { arguments }
  WaistLine {
    line,
    radius: positive(:waist, read_length(form, radius_words, length.read)),
    at: if has_place { read_length(form, arguments[3..], length.read_place) } else { 0 },
  }
}

fn read_target(arguments: [Str]) -> Target {
  match arguments {
    ["waist", ..] => :waist(read_waist_number(arguments[1..]) else fail Problem.bad_waist_number)
    ["gouy", ..] => :gouy(read_gouy(arguments[1..]) else fail Problem.bad_phase)
    else => :place(read_length(:plane, arguments, length.read_place))
  }
}

fn read_waist_number(arguments: [Str]) -> Int? {
  [word] = arguments else return none
  if word.to_int() is some(number) {
    return if number >= 0 { number } else { none }
  }

  // A number that's too large for an Int is still whole. No bench has a waist of either number.
  digits = word.trim_prefix("+")
  if not digits.is_empty() and digits.bytes.all(byte => byte.is_digit()) {
    Int.max_value()
  } else {
    none
  }
}

// This goes by the digits, since the nearest float to a tiny number is 0. `-0` isn't negative.
fn is_negative(written: Written) -> Bool {
  (digits, _) = written.significant()
  written.is_negative and not digits.is_empty()
}

table AngleUnit | whole_turn: F64 {
  deg           | 360
  rad           | tau
}

fn AngleUnit.to_radians(self, angle: F64) -> F64 {
  match self {
    :deg => angle.to_radians()
    :rad => angle
  }
}

// It isn't wrapped. One that's too large or too small for a float still keeps its sign.
fn read_gouy(arguments: [Str]) -> F64? {
  [number, unit_name] = arguments else return none
  unit = try AngleUnit.from_name(unit_name)
  written = try decimal.split(number)
  radians = unit.to_radians((number.to_float() else F64.infinity()).abs())
  if is_negative(written) { -max(radians, F64.smallest_normal()) } else { radians }
}

fn read_scale(arguments: [Str]) -> Scale? {
  [number, "W/mm2" | "W/mm²"] = arguments else return none
  scale = try Scale.of(try number.to_float())

  // A number that's a hair outside the range has the same float as the end that it's near.
  written = try Unbounded.read(number)
  if written.compare(least_scale) < 0 or written.compare(greatest_scale) > 0 { return none }
  scale
}

fn read_mode(arguments: [Str]) -> Mode {
  [m, n, "weight", weight, "phase", phase, unit] = arguments else fail Problem.malformed(:mode)
  Mode {
    m: read_order(m) else fail Problem.bad_order,
    n: read_order(n) else fail Problem.bad_order,
    weight: read_weight(weight) else fail Problem.bad_weight,
    phase: read_phase(phase, unit) else fail Problem.bad_phase,
  }
}

fn read_order(word: Str) -> Order? { Order.of(try word.to_int()) }

fn read_weight(word: Str) -> Weight? {
  if is_negative(try decimal.split(word)) { return none }
  Weight.of(try word.to_float())
}

// Drops whole turns, since a huge phase would swamp the Gouy phase that's added to it.
fn read_phase(number: Str, unit_name: Str) -> F64? {
  unit = try AngleUnit.from_name(unit_name)
  angle = try number.to_float()
  unit.to_radians(angle.floor_mod(unit.whole_turn))
}
