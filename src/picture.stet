// A grid of pixels, and its PPM file.
import shading { Rgb }

// sRGB bytes.
pub data Pixel { red: u8, green: u8, blue: u8 }

pub fn Pixel.of(color: Rgb) -> Pixel {
  packed = color.opaque().to_packed().le_bytes()
  Pixel { red: packed[0], green: packed[1], blue: packed[2] }
}

// A rectangle of pixels. Rows are counted from the top.
pub data Area { left: Int, top: Int, width: Int, height: Int }

pub fn Area.right(self) -> Int { @left + @width }
pub fn Area.bottom(self) -> Int { @top + @height }

pub type Picture { pub readonly width: Size, pub readonly height: Size, pixels: List<Pixel> }
  claim @pixels.size == @width * @height

pub fn Picture.new(width: Size, height: Size, background: Pixel) -> Picture {
  Picture { width, height, pixels: List.filled(width * height, background) }
}

pub fn Picture.get(self, x: Int, y: Int) -> Pixel {
  require 0 <= x < @width, 0 <= y < @height

  @pixels[y * @width + x]
}

pub fn Picture.set(edit self, x: Int, y: Int, pixel: Pixel) {
  require 0 <= x < @width, 0 <= y < @height

  @pixels[y * @width + x] = pixel
}

// `shade` is given each pixel's column and row within the area.
pub fn Picture.paint(edit self, area: Area, shade: fn(Int, Int) -> Pixel) {
  for row in 0..area.height {
    for column in 0..area.width { @set(area.left + column, area.top + row, shade(column, row)) }
  }
}

pub fn Picture.fill(edit self, area: Area, pixel: Pixel) { @paint(area, (_, _) => pixel) }

spec fn channels(pixel: Pixel) -> [u8] { [pixel.red, pixel.green, pixel.blue] }

pub fn Picture.ppm(self) -> List<u8> {
  // The file is exactly its header, and then three bytes for each pixel that the header states.
  claim result.size == "P6\n{@width} {@height}\n255\n".size + 3 * @width * @height
  claim result == "P6\n{@width} {@height}\n255\n".bytes + @pixels.flat_map(channels)

  var file = "P6\n{@width} {@height}\n255\n".into_bytes()
  for pixel in @pixels { file.extend([pixel.red, pixel.green, pixel.blue]) }
  file
}
