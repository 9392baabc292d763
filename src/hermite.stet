// The Hermite functions, which are the shapes of the modes along one axis. Their argument is in
// units of w / sqrt(2), where w is the beam's radius, and each one's square integrates to 1.
import math { pi }
import ./mix { Order }

// Returns the functions of order 0 to `highest` at x. The recurrence keeps each one normalized, so
// there's no factorial to overflow.
pub fn values(highest: Order, x: F64) -> List<F64> {
  var current = (-x * x / 2).exp() / pi.sqrt().sqrt(), previous = 0.0
  var values: List<F64> = [current]
  for order in 1..=highest {
    next = (2.0.sqrt() * x * current - F64(order - 1).sqrt() * previous) / F64(order).sqrt()
    previous = current
    current = next
    values.push(next)
  }

  values
}

// How far from the axis the functions up to this order have any light worth drawing.
pub fn reach(highest: Order) -> F64 { F64(2 * highest + 1).sqrt() + 2 }
