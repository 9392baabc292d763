test "the brightest intensity is the top of the range" {
  exposure = Exposure([2, 0, 8, 4])
  expect exposure.top == 8
  expect List.filled_by(4, index => F64(exposure.level(index))) == [0.25, 0, 1, 0.5]
}

expect Exposure([0, 0]).level(1) == 0

test "a scale is the top, unless an intensity is over it" {
  expect Exposure([2, 0, 8, 4], 16).top == 16 and Exposure([2, 0, 8, 4], 16).level(2) == 0.5
  expect Exposure([2, 0, 8, 4], each(1e-30, 4.0, 8.0)).top == 8
  expect Exposure([0, 0], 3).top == 3 and Exposure([], 3).top == 3
}
