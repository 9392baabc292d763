// The colors of intensity and of phase.
import math { tau }
import shading { Rgb, black, cos, rgb, srgb, white }
import ./exposure { Level }
import ./picture { Pixel }

// Each is brighter than the last. The top of the range is white, so that no other color in a
// picture, whether of a phase or of a label, can outshine it.
const heat_stops: List<Rgb> = [
  black,
  srgb(0x2a0f5c),
  srgb(0x7a1d74),
  srgb(0xc73a54),
  srgb(0xf57a1f),
  srgb(0xfdc840),
  white,
]

pub fn heat(level: Level) -> Pixel {
  place = F32(level) * F32(heat_stops.size - 1)
  below = place.to_int_clamped(0, heat_stops.size - 2)

  // Mixing square roots spaces the shades evenly to the eye, as mixing light would not.
  root = heat_stops[below].map(shading.sqrt)
    .mix(heat_stops[below + 1].map(shading.sqrt), place - F32(below))
  Pixel.of(root * root)
}

// The hue goes once around the color wheel in a turn of phase, from red at 0. It fades to black
// with the light, where phase has no meaning.
pub fn hue(phase: F64, level: Level) -> Pixel {
  angle = F32(phase)
  root = (rgb(cos(angle), cos(angle - tau / 3), cos(angle + tau / 3)) + 1) / 2
  Pixel.of(root * root * F32(level))
}
