// The intensity along the whole bench, seen from the side and from above.
import ./bench { Bench }
import ./chart { Span }
import ./exposure { Exposure, Intensity, Level }
import ./finding { Site }
import ./length { Meters }
import ./marks { Mark }
import ./palette
import ./pattern { Pattern }
import ./picture { Area, Picture, Pixel }
import ./projection { Projector }
import ./tracing { Trace }

const title = "intensity from the side (y) and from above (x), in W/mm for a 1 W beam"

const columns = 1120

// It's odd, so that a tight focus lands in one row.
const rows = 261

const from_side = Area { left: 120, top: 100, width: columns, height: rows }
const from_above = Area { ..from_side, top: from_side.bottom() + 52 }
const both_plots = Area { ..from_side, height: from_above.bottom() - from_side.top }

// Half of a plot's height in meters, which is enough for the beam at its widest.
fn half_height(bench: Bench, trace: Trace) -> F64 {
  // In a gap, a beam is widest at one of the ends.
  var widest = trace.input
  for stop in trace.stops {
    if stop.beam.radius() > widest.radius() { widest = stop.beam }
  }

  Pattern(bench.mix, widest).reach()
}

fn middle_of(column: Int, bench_length: Meters) -> Meters {
  bench_length.mul_div(2 * column + 1, 2 * columns, :down) else panic("it's less than the length")
}

// Both plots share a range. Each column has its rows from the side, and then its rows from above.
fn expose(bench: Bench, trace: Trace) -> Exposure {
  projector = Projector(Pattern(bench.mix, trace.input).highest_drawn_order)
  pixel_height = 2 * half_height(bench, trace) / F64(rows)
  var intensities = List.filled(columns, List<Intensity>())
  intensities.parallel_each((column, edit both) => {
    pattern = Pattern(bench.mix, trace.beam_at(middle_of(column, bench.layout.length)))
    both = projector.column(pattern, rows, pixel_height)
      + projector.column(pattern.transposed(), rows, pixel_height)
  })

  Exposure(intensities.join([]))
}

// A focus can be a hundred times as bright as the rest of the beam, so the colors follow a
// logarithmic curve, apart from its dim end, which runs straight down to zero.
type LogCurve { gain: F64 }

// Chooses the gain so that the beam shows well where it's dimmest.
fn LogCurve.new(exposure: Exposure) -> LogCurve {
  var dimmest_peak: F64 = exposure.top
  for column in exposure.intensities.chunks(rows) {
    dimmest_peak = min(dimmest_peak, column.max_by(value => value) else panic("a plot has rows"))
  }

  LogCurve { gain: 5 * exposure.top / dimmest_peak }
}

fn LogCurve.lift(self, level: Level) -> Level {
  // The logarithm of a level just under 1 may round to a hair more than that of 1 itself.
  min((@gain * level).log1p() / @gain.log1p(), 1)
}

// Undoes `lift`.
fn LogCurve.lower(self, lifted: Level) -> F64 { (lifted * @gain.log1p()).expm1() / @gain }

fn float_millimeters(length: Meters) -> F64 { F64(length) * 1000 }

fn lens_marks(trace: Trace) -> List<Mark> {
  trace.stops.filter_map(stop => {
    :lens(focal_length) = stop.part else return none
    Mark {
      at: float_millimeters(stop.at),
      label: "f={chart.number(float_millimeters(focal_length))}",
    }
  })
}

fn plane_marks(planes: [Site]) -> List<Mark> {
  List.filled_by(planes.size, index => Mark {
    at: float_millimeters(planes[index].at),
    label: "{index + 1}",
  })
}

pub fn draw(bench: Bench, trace: Trace, planes: [Site]) -> Picture {
  exposure = expose(bench, trace)
  curve = LogCurve(exposure)
  var picture = Picture(from_above.right() + 170, from_above.bottom() + 64, chart.background)
  chart.label(edit picture, title, from_side.left, 16)

  across = Span.around_zero(half_height(bench, trace) * 1000)
  for index, (plot, axis) in [(from_side, "y (mm)"), (from_above, "x (mm)")] {
    picture.paint(plot, (column, row) => {
      palette.heat(curve.lift(exposure.level((2 * column + index) * rows + row)))
    })

    chart.frame(edit picture, plot)
    chart.left_axis(edit picture, plot, across, axis)
  }

  along = Span { low: 0, high: float_millimeters(bench.layout.length) }
  chart.bottom_axis(edit picture, from_above, along, "z (mm)", most_steps: 12)
  chart.color_bar(
    edit picture,
    both_plots,
    palette.heat,
    level => curve.lower(level) * exposure.top,
  )
  marks.draw(edit picture, both_plots, along, :lens, lens_marks(trace))
  marks.draw(edit picture, both_plots, along, :plane, plane_marks(planes))
  picture
}
