import ./reading { Image }

fn tick_labels(span: Span, most_steps: Int) -> Text { span.ticks(most_steps).map(number).join(" ") }

expect tick_labels(Span { low: 0, high: 500 }, 5) == "0 100 200 300 400 500"
expect tick_labels(Span { low: 0, high: 0.3 }, 4) == "0 0.1 0.2 0.3"
expect tick_labels(Span.around_zero(1.3), 6) == "-1 -0.5 0 0.5 1"
expect tick_labels(Span.around_zero(3e-9), 4) == "-2e-09 0 2e-09"
expect tick_labels(Span { low: 0, high: 0 }, 5) == "0"

test "a span's ends and middle fall in the first, last and middle pixels" {
  expect [-2.0, 0.0, 2.0].map(value => Span.around_zero(2).pixel(value, 11)) == [0, 5, 10]
}

fn reddened(level: Level) -> Pixel {
  Pixel { red: u8((level * 100).round().to_int_clamped(0, 100)), green: 0, blue: 0 }
}

test "a color bar runs from the bottom of its range up to the top" {
  var picture = Picture(200, 100, background)
  plot = Area { left: 10, top: 20, width: 10, height: 51 }
  color_bar(edit picture, plot, reddened, level => level)
  expect [20, 45, 70].map(y => Int(picture.get(40, y).red)) == [100, 50, 0]
}

type Digits = Int where 1 <= it < 100_000_000_000_000_000
type Power = Int where -40 <= it <= 40

// What a person reads at the top of a bar that runs up to this value.
fn stated_top(top: F64) -> F64 {
  var picture = Picture(200, 200, background)
  plot = Area { left: 10, top: 20, width: 10, height: 161 }
  color_bar(edit picture, plot, reddened, level => level * top)
  image = Image(picture)
  image.bar(image.frames()[0]).top()
}

test "a bar's stated top is never under its true one, and is right to four digits" (
  digits: Digits,
  power: Power,
) {
  round = F64.from_decimal(digits, power)
  for top in [round.nextafter(0), round, round.nextafter(F64.infinity())] {
    expect top <= stated_top(top) < top + top / 999
  }
}

// Beyond these powers of ten, the labels are no longer, and only their exponents change.
test "an axis of any size can be read by its labels" {
  end = F64.from_decimal(each(10..100), each(-7..=6))

  // These are a cross-section's axis and the side view's.
  for (span, width, steps) in [
    (Span.around_zero(end), 481, usual_steps),
    (Span { low: 0, high: end }, 1120, 12),
  ] {
    var picture = Picture(width + 140, 40, background)
    plot = Area { left: 70, top: 0, width, height: 1 }
    bottom_axis(edit picture, plot, span, "", steps)
    axis = Image(picture).bottom_axis(plot)
    expect axis.value(plot.right() - 1).is_near(end, end / 50)
  }
}
