// The table of widths and phases.
import printf
import unicode { Align }
import ./beam { Beam }
import ./bench { Bench }
import ./layout { Part }
import ./length { Meters, in_millimeters }
import ./tracing { Trace }

type Row { name: Text, at: Meters, beam: Beam }

pub fn beam_table(bench: Bench, path: Trace) -> Text {
  var lines: List<List<Text>> = [["", "z", "w", "R", "Gouy"], ["", "mm", "mm", "mm", "deg"]]
  for row in rows(bench, path) {
    beam = row.beam
    wavefront = if beam.wavefront_radius() is some(radius) { millimeters(radius) } else { "flat" }
    lines.push([
      row.name,
      in_millimeters(row.at),
      millimeters(beam.radius()),
      wavefront,
      degrees(beam.gouy),
    ])
  }

  format_columns(lines)
}

fn rows(bench: Bench, path: Trace) -> List<Row> {
  var rows: List<Row> = [Row { name: "input", at: 0, beam: path.input }]
  for stop in path.stops {
    rows.push(Row { name: describe(stop.part), at: stop.at, beam: stop.beam })
  }

  for index, plane in bench.layout.planes {
    rows.push(Row { name: "plane {index + 1}", at: plane.at, beam: path.beam_at(plane.at) })
  }

  // The sort is stable, so a plane comes after the elements that end where it is.
  rows.sort_by(row => row.at)
  rows
}

fn describe(part: Part) -> Text {
  match part {
    :gap(gap) => "gap {in_millimeters(gap)} mm"
    :lens(focal_length) => "lens {in_millimeters(focal_length)} mm"
  }
}

// The first column has names, and the rest have numbers.
fn format_columns(lines: [List<Text>]) -> Text {
  alignments =
    List.filled_by(lines[0].size, column => if column == 0 { Align.left } else { Align.right })
  unicode.format_table(lines, alignments)
}

fn millimeters(meters: F64) -> Text { printf.format_double(meters * 1000, 'g', 5) }

fn degrees(radians: F64) -> Text { radians.to_degrees().to_fixed(2) }
