import math { pi }
import ./bench as bench_file
import ./mix { Order }

fn steep_line(text: Str) -> Int? {
  bench = bench_file.parse(text)
  first_steep_line(bench, Trace(bench))
}

test "the limit is 0.2 for the highest m or n, and a mode with no weight doesn't count" (
  lit: (Order, Order),
  dark: (Order, Order),
) {
  var modes = "mode {lit.0} {lit.1} weight 1 phase 0 deg"
  if dark != lit { modes.add("\nmode {dark.0} {dark.1} weight 0 phase 0 deg") }

  at_limit = 632.8e-9 / (pi * 0.2) * F64(2 * max(lit.0, lit.1) + 1).sqrt()
  expect steep_line("waist {at_limit * 1.00001} m\n{modes}") is none
  expect steep_line("waist {at_limit * 0.99999} m\n{modes}") == 1
}

test "a mode counts however little weight it has, and wherever it's listed" {
  (strong, faint) = each(("1", "1e-9"), ("1e300", "1e-300"))
  modes: List<Text> = [
    "mode 0 0 weight {strong} phase 0 deg",
    "mode 49 0 weight {faint} phase 0 deg",
  ]
  expect steep_line("waist 10 um\n{each(modes, modes.reversed()).join("\n")}") == 1
}

test "a lens is named even if the beam never reaches the waist that it makes" {
  (elements, line) = each(
    ("lens 24.9 mm", 3),
    ("lens -24.9 mm\ngap 1 m", 3),
    ("lens 5 mm\nlens -5 mm\ngap 1 m", 3),
    ("lens 40 mm\n\nlens 40 mm\nlens 40 mm", 5),
  )
  expect steep_line("waist 5 mm\nmode 0 0 weight 1 phase 0 deg\n{elements}") == line
}

expect steep_line("waist 5 mm\nmode 0 0 weight 1 phase 0 deg\nlens 25.1 mm\ngap 1 m") is none

expect overexposure([], 2) is none
expect overexposure([2, 2], 2) is none

test "a top that's the least bit over the scale is over it" {
  over = Intensity(2.0.nextafter(3))
  expect overexposure([2, over], 2) == Overexposure { numbers: [2], highest: over }
}

test "the planes are in order of number, whichever is the brightest" {
  expect overexposure([2, 3, 2, 2, 2, 2, 2, 2, 9, 5], 2)
    == Overexposure { numbers: [2, 9, 10], highest: 9 }
}
