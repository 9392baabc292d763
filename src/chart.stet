// What goes around a plot: its frame, its axes, its color bar and its labels.
import printf
import shading { srgb }
import ./exposure { Level }
import ./font
import ./picture { Area, Picture, Pixel }

pub const background = Pixel.of(srgb(0x14161c))
const rule = Pixel.of(srgb(0x606878))
const ink = Pixel.of(srgb(0xc0c6d0))

const tick_length = 5
const label_offset = 10
const usual_steps = 6
const bar_digits = 4

// The values at the two ends of an axis.
pub data Span { low: F64, high: F64 }

pub fn Span.around_zero(half: F64) -> Span { Span { low: -half, high: half } }

// Which of a line of pixels a value of the span falls in. The high end is in the last one.
pub fn Span.pixel(self, value: F64, pixels: Int) -> Int {
  if @high == @low { return 0 }
  ((value - @low) / (@high - @low) * F64(pixels)).to_int_clamped(0, pixels - 1)
}

// Round values in the span, which cut it into at most this many steps.
fn Span.ticks(self, most_steps: Int) -> List<F64> {
  if @high == @low { return [@low] }
  least_step = (@high - @low) / F64(most_steps)
  decade = 10.0.pow(least_step.log10().floor())
  step = decade * ([1.0, 2.0, 5.0].first_where(factor => factor * decade >= least_step) else 10.0)

  // Rounding mustn't lose a tick that's just at an end.
  first = (@low / step - 1e-9).ceil().to_int() else panic("an axis includes zero")
  last = (@high / step + 1e-9).floor().to_int() else panic("an axis includes zero")
  List.filled_by(last - first + 1, index => F64(first + index) * step)
}

pub fn number(value: F64) -> Text { printf.format_double(value, 'g', 5) }

pub fn label(edit picture: Picture, text: Str, left: Int, top: Int) {
  font.write(edit picture, text, left, top, ink)
}

// Draws a line just outside the area.
pub fn frame(edit picture: Picture, area: Area) {
  for y in [area.top - 1, area.bottom()] {
    picture.fill(Area { left: area.left - 1, top: y, width: area.width + 2, height: 1 }, rule)
  }

  for x in [area.left - 1, area.right()] { picture.fill(Area { ..area, left: x, width: 1 }, rule) }
}

// Whether a space fits between the ticks' labels, when they're side by side along this many pixels.
fn Span.has_room_for(self, ticks: [F64], pixels: Int) -> Bool {
  for index in 1..ticks.size {
    (left, right) = (ticks[index - 1], ticks[index])
    needed = font.width("{number(left)}{number(right)}") / 2 + font.width(" ")
    if @pixel(right, pixels) - @pixel(left, pixels) < needed { return false }
  }

  true
}

pub fn bottom_axis(
  edit picture: Picture,
  plot: Area,
  span: Span,
  name: Str,
  most_steps: Int = usual_steps,
) {
  var steps = most_steps
  while steps > 1 and not span.has_room_for(span.ticks(steps), plot.width) { steps -= 1 }

  for value in span.ticks(steps) {
    x = plot.left + span.pixel(value, plot.width)
    picture.fill(Area { left: x, top: plot.bottom(), width: 1, height: tick_length }, rule)
    text = number(value)
    label(edit picture, text, x - font.width(text) / 2, plot.bottom() + label_offset)
  }

  label(edit picture, name, plot.left + (plot.width - font.width(name)) / 2, plot.bottom() + 36)
}

pub fn left_axis(edit picture: Picture, plot: Area, span: Span, name: Str) {
  for value in span.ticks(usual_steps) {
    y = plot.bottom() - 1 - span.pixel(value, plot.height)
    picture.fill(
      Area { left: plot.left - tick_length, top: y, width: tick_length, height: 1 },
      rule,
    )
    text = number(value)
    left = plot.left - label_offset - font.width(text)
    label(edit picture, text, left, y - font.digit_height / 2)
  }

  label(edit picture, name, plot.left - label_offset - font.width(name), plot.top - 30)
}

// The least number that a bar's label can state and that isn't under the value.
fn rounded_up(value: F64) -> F64 {
  (digits, power) = value.decimal_digits() else panic("a bar's values are finite")
  dropped = max("{digits.abs()}".size - bar_digits, 0)
  F64.from_decimal(digits.ceil_div(10.pow(dropped)), power + dropped)
}

fn bar_label(value: F64) -> Text { printf.format_double(value, 'g', bar_digits) }

// A bar's top label is rounded up, so that no pixel is over it.
pub fn top_label(top: F64) -> Text { bar_label(rounded_up(top)) }

// Draws a bar to the right of a plot. `shade` and `value` give the color and the label at each
// level, and its top row is level 1.
pub fn color_bar(
  edit picture: Picture,
  plot: Area,
  shade: fn(Level) -> Pixel,
  value: fn(Level) -> F64,
) {
  bar = Area { ..plot, left: plot.right() + 16, width: 18 }
  picture.paint(bar, (_, row) => shade(1 - F64(row) / F64(bar.height - 1)))
  frame(edit picture, bar)
  for quarter in 0..=4 {
    y = bar.bottom() - 1 - quarter * (bar.height - 1) / 4
    picture.fill(Area { left: bar.right(), top: y, width: tick_length, height: 1 }, rule)
    text = if quarter == 4 { top_label(value(1)) } else { bar_label(value(F64(quarter) / 4)) }
    label(edit picture, text, bar.right() + label_offset, y - font.digit_height / 2)
  }
}
