// A pattern as it looks from the side, with its light added up along x.
import ./exposure { Intensity }
import ./hermite
import ./mix { Order }
import ./pattern { Pattern }

// A pattern is always cut into this many strips, whatever its size in pixels, so a focus that's far
// thinner than a pixel keeps all of its light.
const strips = 1024

// The Hermite functions in the middle of each strip, which are the same all along a bench.
pub type Projector { reach: F64, at_strips: List<List<F64>> }

pub fn Projector.new(highest_order: Order) -> Projector {
  reach = hermite.reach(highest_order)
  at_strips = List.filled_by(strips, strip => {
    hermite.values(highest_order, reach * (F64(2 * strip + 1) / F64(strips) - 1))
  })

  Projector { reach, at_strips }
}

// Returns the mean intensity in each of a column of pixels that's centered on the axis, from the
// top down. It's in watts per millimeter, for a beam of one watt. `pixel_height` is in meters.
pub fn Projector.column(self, pattern: Pattern, rows: Size, pixel_height: F64) -> List<Intensity> {
  strip_height = 2 * @reach / F64(strips)
  powers = @at_strips.map(at_y => pattern.line(at_y).power() * strip_height)
  strips_per_pixel = pixel_height / (strip_height * pattern.unit)
  List.filled_by(rows, row => {
    top = F64(strips) / 2 + (F64(rows) / 2 - F64(row)) * strips_per_pixel
    Intensity(power_between(powers, top - strips_per_pixel, top) / (pixel_height * 1000))
  })
}

// The bounds are counted in strips, and may cut through one or lie beyond them all.
fn power_between(powers: [F64], low: F64, high: F64) -> F64 {
  var power = 0.0
  for strip in low.floor().to_int_clamped(0, strips)..high.ceil().to_int_clamped(0, strips) {
    power += powers[strip] * (min(high, F64(strip + 1)) - max(low, F64(strip)))
  }

  power
}
