test "the brightest intensity is the top of the scale" {
  exposure = Exposure([2, 0, 8, 4])
  expect exposure.top == 8
  expect List.filled_by(4, index => F64(exposure.level(index))) == [0.25, 0, 1, 0.5]
}

expect Exposure([0, 0]).level(1) == 0
