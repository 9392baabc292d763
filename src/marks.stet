// Shows where the lenses and the marked planes are on the side view.
import shading { srgb }
import ./chart { Span }
import ./font
import ./picture { Area, Picture, Pixel }

pub table Kind | ink: Pixel               | is_dashed: Bool | label_rise: Int {
  lens         | Pixel.of(srgb(0x5aa9e6)) | false           | 52
  plane        | Pixel.of(srgb(0x62c98d)) | true            | 30
}

pub data Mark { at: F64, label: Text }

// The fewest columns from one line down the plot to the next of its kind.
const line_spacing = 8

const tick_length = 8

// The label of a line that stands for this many marks, of which the first is its own.
fn Kind.label(self, own: Mark, count: Int) -> Text {
  if self is :lens and count > 1 { "{count} lenses" } else { own.label }
}

// Draws a line down the plot for each mark. A label that would run into the last one is left out.
// A mark that crowds the last line is only a tick above the plot, so that the beam still shows.
pub fn draw(edit picture: Picture, plot: Area, along: Span, kind: Kind, marks: [Mark]) {
  in_order = marks.sorted_by(mark => mark.at)
  columns = in_order.map(mark => plot.left + along.pixel(mark.at, plot.width))
  var lines_from = 0, labels_from = 0
  for index, x in columns {
    if x < lines_from {
      draw_line(edit picture, kind, x, plot.top - tick_length, plot.top)
      continue
    }

    draw_line(edit picture, kind, x, plot.top - kind.label_rise + 20, plot.bottom())
    lines_from = x + line_spacing

    count = columns[index..].partition_point(column => column < lines_from)
    label = kind.label(in_order[index], count)
    left = x - font.width(label) / 2
    if left >= labels_from {
      font.write(edit picture, label, left, plot.top - kind.label_rise, kind.ink)
      labels_from = left + font.width("{label} ")
    }
  }
}

fn draw_line(edit picture: Picture, kind: Kind, x: Int, top: Int, bottom: Int) {
  for y in top..bottom {
    if kind.is_dashed and y % 8 < 4 { continue }

    // A plane is often put at a focus, which its line mustn't hide.
    picture.set(x, y, lighter(picture.get(x, y), kind.ink))
  }
}

fn lighter(first: Pixel, second: Pixel) -> Pixel {
  Pixel {
    red: max(first.red, second.red),
    green: max(first.green, second.green),
    blue: max(first.blue, second.blue),
  }
}
