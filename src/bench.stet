// Reads a bench file.
import decimal { Unbounded, Written }
import math { tau }
import ./exposure { Scale }
import ./layout { Element, FocalLength, Layout, Plane, Target }
import ./length { Length, PositiveLength, Ruler }
import ./mix { Mix, Mode, Order, Weight }
import ./refusal { Keyword, Missing, Problem, Refusal }

const helium_neon: PositiveLength = 0.000_000_632_8
const least_scale = Unbounded.read("1e-30") else panic("it's a number")
const greatest_scale = Unbounded.read("1e30") else panic("it's a number")

// The top of the cross-sections' intensity plots, and the line that sets it.
pub data ScaleLine { line: Int, top: Scale }

pub data Bench {
  wavelength: PositiveLength,
  waist: PositiveLength,
  waist_at: Length,  // Where the input beam would have its waist, were no lens in its way.
  waist_line: Int,
  mix: Mix,
  layout: Layout,
  scale: ScaleLine?,
}

// What the lines so far have said.
type Draft {
  wavelength: PositiveLength? = none,
  waist: PositiveLength? = none,
  waist_at: Length = 0,
  waist_line: Int? = none,
  modes: Map<(Order, Order), Mode> = Map(),
  elements: List<Element> = [],
  planes: List<Plane> = [],
  ruler: Ruler = Ruler(),
  scale: ScaleLine? = none,
}

pub fn parse(text: Str) -> Bench {
  var draft = Draft {}
  for index, line_text in lines_of(text) {
    line = index + 1
    (statement, _) = line_text.cut('#')
    words = statement.words().list()
    if words.is_empty() { continue }
    draft.add(line, words[0], words[1..]) catch problem { fail Refusal { line, problem } }
  }

  layout = Layout(draft.elements, draft.planes)
  (some(waist), some(waist_line)) = (draft.waist, draft.waist_line) else fail Missing.waist
  mix = Mix.of(draft.modes.values()) else fail Missing.light
  wavelength = draft.wavelength else helium_neon
  Bench { wavelength, waist, waist_at: draft.waist_at, waist_line, mix, layout, scale: draft.scale }
}

// A bare carriage return ends a line too, or a comment would run on over the next one.
fn lines_of(text: Str) -> List<Str> {
  text.lines().flat_map(line => line.trim_end_chars("\r").split('\r').list())
}

fn Draft.add(edit self, line: Int, first_word: Str, arguments: [Str]) {
  keyword = Keyword.from_name(first_word) else fail Problem.unknown_keyword
  match keyword {
    :wavelength => set_once(edit @wavelength, keyword, arguments)
    :waist => {
      @set_waist(arguments) catch :malformed(_) {
        fail if arguments.has("at") { Problem.malformed_waist_at } else { :malformed(keyword) }
      }

      @waist_line = line
    }
    :mode => {
      mode = read_mode(arguments)
      if @modes.has((mode.m, mode.n)) { fail Problem.repeated(keyword) }
      @modes[(mode.m, mode.n)] = mode
    }
    :gap => @elements.push(Element { line, part: :gap(read_gap(edit @ruler, arguments)) })
    :lens => {
      focal_length =
        FocalLength.of(read_length(keyword, arguments)) else fail Problem.zero_focal_length
      @elements.push(Element { line, part: :lens(focal_length) })
    }
    :plane => @planes.push(Plane { line, target: read_target(arguments) })
    :scale => {
      if @scale is not none { fail Problem.repeated(keyword) }
      @scale = ScaleLine { line, top: read_scale(arguments) else fail Problem.bad_scale }
    }
  }
}

fn Draft.set_waist(edit self, arguments: [Str]) {
  if arguments is [_, _, "at", ..] {
    set_once(edit @waist, :waist, arguments[..2])
    @waist_at = read_place(:waist, arguments[3..])
  } else {
    set_once(edit @waist, :waist, arguments)
  }
}

fn set_once(edit setting: PositiveLength?, keyword: Keyword, arguments: [Str]) {
  if setting is not none { fail Problem.repeated(keyword) }
  value = PositiveLength.of(read_length(keyword, arguments)) else fail Problem.not_positive(keyword)
  setting = value
}

fn read_length(keyword: Keyword, arguments: [Str]) -> Length {
  [number, unit] = arguments else fail Problem.malformed(keyword)
  length.read(number, unit) catch e { fail Problem.bad_length(e) }
}

fn read_place(keyword: Keyword, arguments: [Str]) -> Length {
  [number, unit] = arguments else fail Problem.malformed(keyword)
  length.read_place(number, unit) catch e { fail Problem.bad_length(e) }
}

fn read_target(arguments: [Str]) -> Target {
  match arguments {
    ["waist", ..] => :waist(read_waist_number(arguments[1..]) else fail Problem.bad_waist_number)
    ["gouy", ..] => :gouy(read_gouy(arguments[1..]) else fail Problem.bad_phase)
    else => :place(read_place(:plane, arguments))
  }
}

fn read_waist_number(arguments: [Str]) -> Int? {
  [word] = arguments else return none
  if word.to_int() is some(number) {
    return if number >= 0 { number } else { none }
  }

  // A number that's too large for an Int is still whole. No bench has a waist of either number.
  digits = word.trim_prefix("+")
  if not digits.is_empty() and digits.bytes.all(byte => byte.is_digit()) {
    Int.max_value()
  } else {
    none
  }
}

// This goes by the digits, since the nearest float to a tiny number is 0. `-0` isn't negative.
fn is_negative(written: Written) -> Bool {
  (digits, _) = written.significant()
  written.is_negative and not digits.is_empty()
}

// It isn't wrapped. One that's too large or too small for a float still keeps its sign.
fn read_gouy(arguments: [Str]) -> F64? {
  [number, unit] = arguments else return none
  written = try decimal.split(number)
  size = (number.to_float() else F64.infinity()).abs()
  radians = match unit {
    "deg" => size.to_radians()
    "rad" => size
    else => return none
  }

  if is_negative(written) { -max(radians, F64.smallest_normal()) } else { radians }
}

fn read_scale(arguments: [Str]) -> Scale? {
  [number, "W/mm2" | "W/mm²"] = arguments else return none
  scale = try Scale.of(try number.to_float())

  // A number that's a hair outside the range has the same float as the end that it's near.
  written = try Unbounded.read(number)
  if written.compare(least_scale) < 0 or written.compare(greatest_scale) > 0 { return none }
  scale
}

fn read_gap(edit ruler: Ruler, arguments: [Str]) -> Length {
  [number, unit] = arguments else fail Problem.malformed(:gap)
  ruler.read_gap(number, unit) catch e { fail Problem.bad_length(e) }
}

fn read_mode(arguments: [Str]) -> Mode {
  [m, n, "weight", weight, "phase", phase, unit] = arguments else fail Problem.malformed(:mode)
  Mode {
    m: read_order(m) else fail Problem.bad_order,
    n: read_order(n) else fail Problem.bad_order,
    weight: read_weight(weight) else fail Problem.bad_weight,
    phase: read_phase(phase, unit) else fail Problem.bad_phase,
  }
}

fn read_order(word: Str) -> Order? { Order.of(try word.to_int()) }

fn read_weight(word: Str) -> Weight? {
  if is_negative(try decimal.split(word)) { return none }
  Weight.of(try word.to_float())
}

// Drops whole turns, since a huge phase would swamp the Gouy phase that's added to it.
fn read_phase(number: Str, unit: Str) -> F64? {
  angle = try number.to_float()
  match unit {
    "deg" => angle.floor_mod(360).to_radians()
    "rad" => angle.floor_mod(tau)
    else => none
  }
}
