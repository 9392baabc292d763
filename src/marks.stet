// Shows where the lenses and the marked planes are on the side view.
import shading { srgb }
import ./chart { Span }
import ./font
import ./picture { Area, Picture, Pixel }

pub table Kind | ink: Pixel               | is_dashed: Bool | label_rise: Int {
  lens         | Pixel.of(srgb(0x5aa9e6)) | false           | 52
  plane        | Pixel.of(srgb(0x62c98d)) | true            | 30
}

pub data Mark { at: F64, label: Text }

// Draws a line down the plot for each mark. A label that would run into the last one is left out.
pub fn draw(edit picture: Picture, plot: Area, along: Span, kind: Kind, marks: [Mark]) {
  var free_from = 0
  for mark in marks.sorted_by(mark => mark.at) {
    x = plot.left + along.pixel(mark.at, plot.width)
    for y in plot.top - kind.label_rise + 20..plot.bottom() {
      if kind.is_dashed and y % 8 < 4 { continue }

      // A plane is often put at a focus, which its line mustn't hide.
      picture.set(x, y, lighter(picture.get(x, y), kind.ink))
    }

    left = x - font.width(mark.label) / 2
    if left >= free_from {
      font.write(edit picture, mark.label, left, plot.top - kind.label_rise, kind.ink)
      free_from = left + font.width("{mark.label} ")
    }
  }
}

fn lighter(first: Pixel, second: Pixel) -> Pixel {
  Pixel {
    red: max(first.red, second.red),
    green: max(first.green, second.green),
    blue: max(first.blue, second.blue),
  }
}
