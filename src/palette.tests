// Rec. 709's weights, in ten-thousandths.
fn luma(pixel: Pixel) -> Int {
  2126 * Int(pixel.red) + 7152 * Int(pixel.green) + 722 * Int(pixel.blue)
}

test "the range runs from black to white, and is brighter at each step" {
  expect heat(0) == Pixel { red: 0, green: 0, blue: 0 }
  expect heat(1) == Pixel { red: 255, green: 255, blue: 255 }
  for step in 0..100 {
    expect luma(heat(F64(step) / 100)) < luma(heat(F64(step + 1) / 100))
  }
}

test "a third of a turn takes red to green, and another to blue" {
  expect hue(0, 1) == Pixel { red: 255, green: 71, blue: 71 }
  expect hue(tau / 3, 1) == Pixel { red: 71, green: 255, blue: 71 }
  expect hue(-tau / 3, 1) == Pixel { red: 71, green: 71, blue: 255 }
}

expect hue(each(0.0, 1.0, -3.0), 0) == heat(0)
