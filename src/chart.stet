// What goes around a plot: its frame and its color bar.
import shading { srgb }
import ./exposure { Level }
import ./picture { Area, Picture, Pixel }

pub const background = Pixel.of(srgb(0x14161c))
const rule = Pixel.of(srgb(0x606878))

// Draws a line just outside the area.
pub fn frame(edit picture: Picture, area: Area) {
  for y in [area.top - 1, area.bottom()] {
    picture.fill(Area { left: area.left - 1, top: y, width: area.width + 2, height: 1 }, rule)
  }

  for x in [area.left - 1, area.right()] { picture.fill(Area { ..area, left: x, width: 1 }, rule) }
}

// Draws a bar to the right of a plot, whose top row has the color of level 1.
pub fn color_bar(edit picture: Picture, plot: Area, shade: fn(Level) -> Pixel) {
  bar = Area { ..plot, left: plot.right() + 16, width: 18 }
  picture.paint(bar, (_, row) => shade(1 - F64(row) / F64(bar.height - 1)))
  frame(edit picture, bar)
}
