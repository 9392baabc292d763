// The tables of modes, of widths and phases, and of waists.
import printf
import unicode { Align }
import ./beam { Beam }
import ./bench { Bench }
import ./finding { Site }
import ./layout { Part }
import ./length { Length, Meters, in_millimeters }
import ./mix { Mix }
import ./pattern { Pattern, Spread }
import ./stretch { Stretch }
import ./tracing { Trace }

type Row { name: Text, at: Meters, beam: Beam, is_flat: Bool = false }

pub fn tables(bench: Bench, trace: Trace, stretches: [Stretch], planes: [Site]) -> Text {
  waists = waist_table(Pattern(bench.mix, trace.input), stretches)
  "{mode_table(bench.mix)}\n{beam_table(bench, trace, planes)}\n{waists}"
}

pub fn plane_title(number: Int, at: Meters, beam: Beam) -> Text {
  "plane {number}, z = {in_millimeters(at)} mm, w = {rounded_millimeters(beam.radius())} mm, "
    + "Gouy phase {degrees(beam.gouy)} deg"
}

fn mode_table(mix: Mix) -> Text {
  var lines: List<List<Text>> = [["", "power", "phase"], ["", "%", "deg"]]
  for mode in mix.modes {
    lines.push([mode.name(), (100 * mode.weight.powi(2)).to_fixed(2), input_phase(mode.phase)])
  }

  format_columns(lines)
}

fn beam_table(bench: Bench, trace: Trace, planes: [Site]) -> Text {
  var headings: List<Text> = ["", "z", "w", "Wx", "Wy", "R", "Gouy"]
  var units: List<Text> = ["", "mm", "mm", "mm", "mm", "mm", "deg"]
  for mode in bench.mix.modes {
    headings.push(mode.name())
    units.push("deg")
  }

  var lines: List<List<Text>> = [headings, units]
  for row in rows(trace, planes) { lines.push(row.cells(bench.mix)) }
  format_columns(lines)
}

fn Row.cells(self, mix: Mix) -> List<Text> {
  pattern = Pattern(mix, @beam)
  beam_cells: List<Text> = [
    @name,
    in_millimeters(@at),
    rounded_millimeters(@beam.radius()),
    rounded_millimeters(pattern.half_width()),
    rounded_millimeters(pattern.transposed().half_width()),
    if not @is_flat and @beam.wavefront_radius() is some(radius) {
      rounded_millimeters(radius)
    } else {
      "flat"
    },
    degrees(@beam.gouy),
  ]
  beam_cells + mix.modes.map(mode => degrees(mode.gouy(@beam)))
}

fn rows(trace: Trace, planes: [Site]) -> List<Row> {
  var rows: List<Row> = [Row { name: "input", at: 0, beam: trace.input }]
  for stop in trace.stops {
    rows.push(Row { name: describe(stop.part), at: stop.at, beam: stop.beam })
  }

  for index, plane in planes {
    beam = trace.beam_at(plane.at)
    rows.push(Row { name: "plane {index + 1}", at: plane.at, beam, is_flat: plane.is_flat })
  }

  // The sort is stable, so a plane comes after the elements that end where it is.
  rows.sort_by(row => row.at)
  rows
}

fn describe(part: Part) -> Text {
  match part {
    :gap(gap) => "gap {in_millimeters(gap)} mm"
    :lens(focal_length) => "lens {in_millimeters(focal_length)} mm"
  }
}

fn waist_table(input: Pattern, stretches: [Stretch]) -> Text {
  spreads = [Spread(input), Spread(input.transposed())]
  var lines: List<List<Text>> = [
    ["", "reached", "z", "w0", "zR", "zx", "Wx", "zy", "Wy"],
    ["", "", "mm", "mm", "mm", "mm", "mm", "mm", "mm"],
  ]
  for number, stretch in stretches {
    at = stretch.waist_place()
    var cells: List<Text> = [
      "waist {number}",
      if stretch.has(at) { "yes" } else { "no" },
      place(at),
      rounded_millimeters(stretch.beam.moved_to_waist().radius()),
      rounded_millimeters(stretch.beam.rayleigh_range),
    ]
    for spread in spreads {
      narrowest = spread.narrowest(stretch.beam)
      cells.push(place(stretch.place(narrowest.offset)))
      cells.push(rounded_millimeters(narrowest.half_width))
    }

    lines.push(cells)
  }

  format_columns(lines)
}

// The first column has names, and the rest have numbers.
fn format_columns(lines: [List<Text>]) -> Text {
  alignments =
    List.filled_by(lines[0].size, column => if column == 0 { Align.left } else { Align.right })
  unicode.format_table(lines, alignments)
}

fn place(at: Length?) -> Text { at.map(meters => in_millimeters(meters)) else "far" }

// For a size that was worked out. A place on the bench is exact, and is shown by `in_millimeters`.
fn rounded_millimeters(meters: F64) -> Text { printf.format_double(meters * 1000, 'g', 5) }

fn degrees(radians: F64) -> Text { radians.to_degrees().to_fixed(2) }

// It's under a whole turn, but may round up to one.
fn input_phase(radians: F64) -> Text {
  rounded = degrees(radians)
  if rounded == "360.00" { "0.00" } else { rounded }
}
