import shading { black, srgb }

expect Pixel.of(srgb(0x12a0ff)) == Pixel { red: 0x12, green: 0xa0, blue: 0xff }

test "a PPM file has its rows from the top, and red first" {
  var picture = Picture(3, 2, Pixel.of(black))
  picture.paint(Area { left: 1, top: 1, width: 2, height: 1 }, (column, _) => {
    Pixel { red: u8(column + 1), green: 10, blue: 255 }
  })

  pixels: List<u8> = [0, 0, 0, 0, 0, 0, 0, 0, 0, 0, 0, 0, 1, 10, 255, 2, 10, 255]
  expect picture.ppm() == concat(["P6\n3 2\n255\n", pixels])
}
