// Reads a PPM file as a person would, by its frames, ticks, labels and color bars. It knows the
// font and the background's color, but not where anything is drawn or how it's scaled.
import shading { white }
import ./chart { background }
import ./font
import ./picture { Area, Picture, Pixel }

pub type Image { pub readonly width: Int, pub readonly height: Int, channels: List<u8> }

// Returns none unless the file is exactly its header and three bytes for each pixel.
pub fn Image.of(file: [u8]) -> Image? {
  ["P6", size, "255", ..] = file.first_items(20).utf8_lossy().split('\n').list() else return none
  [some(width), some(height)] = size.words().map(word => word.to_int()) else return none
  channels = file["P6\n{size}\n255\n".size..]
  if channels.size != 3 * width * height { return none }
  Image { width, height, channels }
}

pub fn Image.new(picture: Picture) -> Image { Image.of(picture.ppm()) else panic("it's not a PPM") }

pub fn Image.get(self, x: Int, y: Int) -> Pixel {
  at = 3 * (y * @width + x)
  Pixel { red: @channels[at], green: @channels[at + 1], blue: @channels[at + 2] }
}

fn Image.is_drawn(self, x: Int, y: Int) -> Bool {
  0 <= x < @width and 0 <= y < @height and @get(x, y) != background
}

// The inside of each frame, in the order that one reads a page.
pub fn Image.frames(self) -> List<Area> {
  var frames = List<Area>()
  for y in 0..@height {
    for x in 0..@width {
      if not @is_drawn(x, y) or @is_drawn(x - 1, y) or @is_drawn(x, y - 1) { continue }
      var width = 1, height = 1
      while @is_drawn(x + width, y) { width += 1 }
      while @is_drawn(x, y + height) { height += 1 }
      if min(width, height) > font.digit_height {
        frames.push(Area { left: x + 1, top: y + 1, width: width - 2, height: height - 2 })
      }
    }
  }

  frames
}

// What's drawn in a run of columns, counted from its own top left corner.
type Shape = List<(Int, Int)>

// Splits a line of text at its blank columns, into each character's left, right and shape.
fn Image.shapes(self, line: Area) -> List<(Int, Int, Shape)> {
  var shapes = List<(Int, Int, Shape)>(), dots = List<(Int, Int)>()
  for x in line.left..=line.right() {
    before = dots.size
    for y in line.top..line.bottom() {
      if x < line.right() and @is_drawn(x, y) { dots.push((x, y)) }
    }

    if dots.size == before and dots.map(dot => dot.1).min() is some(top) {
      left = dots[0].0
      shapes.push((left, x, dots.map(dot => (dot.0 - left, dot.1 - top))))
      dots.clear()
    }
  }

  shapes
}

const characters: Map<Shape, Char> = learn("0123456789abcdefghijklmnopqrstuvwxyzGW-+=.,/()²")

fn learn(text: Str) -> Map<Shape, Char> {
  line = Area { left: 0, top: 0, width: font.width(text), height: 2 * font.digit_height }
  var picture = Picture(line.width, line.height, background)
  font.write(edit picture, text, 0, 0, Pixel.of(white))
  var found = Map<Shape, Char>()
  for index, (_, _, shape) in Image(picture).shapes(line) { found[shape] = text.char_list()[index] }
  found
}

type Word { left: Int, right: Int, text: Text }

fn Word.number(self) -> F64 {
  @text.to_float() else panic("a label isn't a number: {@text}")
}

// The words in a line of text that's centered on row y.
fn Image.words(self, left: Int, right: Int, y: Int) -> List<Word> {
  var words = List<Word>()
  for (from, to, shape) in @shapes(Area { left, top: y - 9, width: right - left, height: 20 }) {
    if words.last() is none or from - words[words.size - 1].right >= font.width(" ") {
      words.push(Word { left: from, right: to, text: "" })
    }

    edit word = words[words.size - 1]
    word.right = to
    word.text.push_char(characters.get(shape) else '?')
  }

  words
}

pub fn Image.text(self, left: Int, right: Int, y: Int) -> Text {
  @words(left, right, y).map(word => word.text).join(" ")
}

pub fn Image.title(self) -> Text { @text(0, @width, 23) }

// `at` is a row or a column of the image.
pub data Tick { at: Int, value: F64 }

// Evenly spaced values, as the ticks give them.
pub type Axis { first: Tick, last: Tick }

fn Axis.new(ticks: [Tick]) -> Axis {
  expect ticks.size >= 3
  axis = Axis { first: ticks[0], last: ticks[ticks.size - 1] }
  for tick in ticks { expect (axis.pixel(tick.value) - tick.at).abs() <= 1 }
  axis
}

pub fn Axis.per_pixel(self) -> F64 { (@last.value - @first.value) / F64(@last.at - @first.at) }

pub fn Axis.value(self, pixel: Int) -> F64 { @first.value + F64(pixel - @first.at) * @per_pixel() }

pub fn Axis.pixel(self, value: F64) -> Int {
  @first.at + (((value - @first.value) / @per_pixel()).round().to_int() else panic("it's too far"))
}

pub fn Image.left_axis(self, plot: Area) -> Axis {
  var ticks = List<Tick>()
  for y in plot.top..plot.bottom() {
    if not @is_drawn(plot.left - 3, y) { continue }
    label = @words(plot.left - 115, plot.left - 6, y).last() else panic("a tick has no label")
    ticks.push(Tick { at: y, value: label.number() })
  }

  Axis(ticks)
}

pub fn Image.bottom_axis(self, plot: Area) -> Axis {
  labels = @words(0, @width, plot.bottom() + 17)
  var ticks = List<Tick>()
  for x in plot.left..plot.right() {
    if not @is_drawn(x, plot.bottom() + 2) { continue }
    label =
      labels.first_where(word => word.left <= x < word.right) else panic("a tick has no label")
    ticks.push(Tick { at: x, value: label.number() })
  }

  Axis(ticks)
}

// A color bar. Its rows, and its ticks, run from the top down.
pub type Bar {
  pub readonly frame: Area,
  pub readonly colors: List<Pixel>,
  pub readonly ticks: List<Tick>,
}

pub fn Image.bar(self, frame: Area) -> Bar {
  var ticks = List<Tick>()
  for y in frame.top..frame.bottom() {
    if not @is_drawn(frame.right() + 2, y) { continue }
    label = @words(frame.right() + 6, @width, y).first() else panic("a tick has no label")
    ticks.push(Tick { at: y - frame.top, value: label.number() })
  }

  // Both ends have to be labelled, or the bar wouldn't state its top.
  expect ticks[0].at == 0 and ticks[ticks.size - 1].at == frame.height - 1
  colors = List.filled_by(frame.height, row => @get(frame.left, frame.top + row))
  Bar { frame, colors, ticks }
}

pub fn Bar.top(self) -> F64 { @ticks[0].value }

// The row whose color is most like the pixel's.
fn Bar.row_of(self, pixel: Pixel) -> Int {
  @colors.find_min_by(color => {
    (Int(color.red) - pixel.red).abs()
      + (Int(color.green) - pixel.green).abs()
      + (Int(color.blue) - pixel.blue).abs()
  }) else panic("a bar has rows")
}

// What a color stands for on a linear bar.
pub fn Bar.value(self, pixel: Pixel) -> F64 { Axis(@ticks).value(@row_of(pixel)) }

// The labels just below and above a color, which is all that one can read off a curved bar. A
// color that's within a few rows of a tick could be on either side of it.
pub fn Bar.bounds(self, pixel: Pixel) -> (F64, F64) {
  row = @row_of(pixel)
  below = @ticks.first_where(tick => tick.at >= row + 3) else @ticks[@ticks.size - 1]
  above = @ticks.last_where(tick => tick.at <= row - 3) else @ticks[0]
  (below.value, above.value)
}

// The light in each of a pixel's channels, from 0 to 1, by the sRGB standard.
fn light(pixel: Pixel) -> List<F64> {
  [pixel.red, pixel.green, pixel.blue].map(channel => {
    coded = F64(channel) / 255
    if coded <= 0.04045 { coded / 12.92 } else { ((coded + 0.055) / 1.055).pow(2.4) }
  })
}

// For a pixel that's a dimmed copy of one of the bar's colors, returns what that color stands for
// and how much of its light is left.
pub fn Bar.dimmed_value(self, pixel: Pixel) -> (F64, F64) {
  seen = light(pixel)
  row = @colors.find_min_by(color => {
    full = light(color)
    [0, 1, 2].sum(channel => (seen[channel] / seen.sum() - full[channel] / full.sum()).abs())
  }) else panic("a bar has rows")

  (Axis(@ticks).value(row), seen.sum() / light(@colors[row]).sum())
}

// One plot of a cross-section.
pub data Plot { area: Area, across: Axis, up: Axis, bar: Bar }

// `top_label` is the text at the top of the intensity's bar.
pub data CrossSection { intensity: Plot, phase: Plot, top_label: Text }

fn Image.plot(self, area: Area, bar_frame: Area) -> Plot {
  Plot { area, across: @bottom_axis(area), up: @left_axis(area), bar: @bar(bar_frame) }
}

pub fn Image.cross_section(self) -> CrossSection {
  [intensity, intensity_bar, phase, phase_bar] =
    @frames() else panic("there are two plots, each with a bar")
  CrossSection {
    intensity: @plot(intensity, intensity_bar),
    phase: @plot(phase, phase_bar),
    top_label: @text(intensity_bar.right() + 6, phase.left - 100, intensity_bar.top),
  }
}
