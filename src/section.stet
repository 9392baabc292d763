// The cross-section at a marked plane: intensity on the left, and phase on the right.
import math { pi, tau }
import ./chart { Span }
import ./exposure { Exposure, Intensity, Scale }
import ./hermite
import ./palette
import ./pattern { Amplitude, Pattern }
import ./picture { Area, Picture }

// It's odd, so that one pixel is on the beam's axis.
const side = 481

const intensity_plot = Area { left: 120, top: 84, width: side, height: side }
const phase_plot = Area { ..intensity_plot, left: 870 }

// The field at each pixel, in rows from the top. x runs to the right and y runs up.
fn sample(pattern: Pattern) -> List<Amplitude> {
  step = 2 * hermite.reach(pattern.highest_drawn_order) / F64(side)
  columns = List.filled_by(
    side,
    column => hermite.values(pattern.highest_drawn_order, F64(column - side / 2) * step),
  )
  var fields = List<Amplitude>()
  for at_y in reverse columns {
    line = pattern.line(at_y)
    for at_x in columns { fields.push(line.field(at_x)) }
  }

  fields
}

// The intensities are in watts per square millimeter, for a beam of one watt.
fn expose(fields: [Amplitude], pattern: Pattern) -> Exposure {
  square_millimeters = (pattern.unit * 1000).powi(2)
  Exposure(fields.map(field => Intensity(field.power() / square_millimeters)))
}

// `top` is where the picture's intensity plot ends.
pub data Section { picture: Picture, top: Intensity }

pub fn draw(pattern: Pattern, title: Str, scale: Scale? = none) -> Section {
  // The plot ends at the scale, or else at a pixel that's over it.
  spec intensities = expose(sample(pattern), pattern).intensities
  claim result.top >= (scale else 0) and every intensity in intensities { intensity <= result.top }
  claim result.top == (scale else 0) or any intensity in intensities { intensity == result.top }

  fields = sample(pattern)
  to_peak = expose(fields, pattern)
  to_scale = Exposure(to_peak.intensities, scale)
  var picture = Picture(phase_plot.right() + 120, phase_plot.bottom() + 64, chart.background)
  chart.label(edit picture, title, intensity_plot.left, 16)

  picture.paint(intensity_plot, (column, row) => palette.heat(to_scale.level(row * side + column)))
  draw_axes(edit picture, intensity_plot, pattern, "intensity (W/mm² for a 1 W beam)")
  chart.color_bar(edit picture, intensity_plot, palette.heat, level => level * to_scale.top)

  // This ignores the scale, so that a dim plane's phase can still be read.
  picture.paint(phase_plot, (column, row) => {
    index = row * side + column
    palette.hue(fields[index].phase(), to_peak.level(index))
  })

  draw_axes(edit picture, phase_plot, pattern, "phase (deg), less wavefront curvature")
  chart.color_bar(
    edit picture,
    phase_plot,
    level => palette.hue(level * tau - pi, 1),
    level => level * 360 - 180,
  )

  Section { picture, top: to_scale.top }
}

fn draw_axes(edit picture: Picture, plot: Area, pattern: Pattern, heading: Str) {
  span = Span.around_zero(pattern.reach() * 1000)
  chart.frame(edit picture, plot)
  chart.label(edit picture, heading, plot.left + 12, plot.top - 30)
  chart.left_axis(edit picture, plot, span, "y (mm)")
  chart.bottom_axis(edit picture, plot, span, "x (mm)")
}
