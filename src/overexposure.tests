expect among([], 2) is none
expect among([2, 2], 2) is none

test "a top that's the least bit over the scale is over it" {
  over = Intensity(2.0.nextafter(3))
  expect among([2, over], 2) == Overexposure { numbers: [2], highest: over }
}

test "the planes are in order of number, whichever is the brightest" {
  expect among([2, 3, 2, 2, 2, 2, 2, 2, 9, 5], 2)
    == Overexposure { numbers: [2, 9, 10], highest: 9 }
}
