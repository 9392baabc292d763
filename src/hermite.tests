// Integrates the product of two of the functions from -limit to limit.
fn overlap(first: Order, second: Order, limit: F64) -> F64 {
  step = limit / 500
  var total = 0.0
  for index in -500..500 {
    here = values(max(first, second), (F64(index) + 0.5) * step)
    total += here[first] * here[second] * step
  }

  total
}

test "the functions are orthonormal" {
  first = each(0, 1, 2, 7, 98, 100)
  second = each(0, 1, 2, 7, 98, 100)
  expect overlap(first, second, 20).is_near(if first == second { 1 } else { 0 }, 1e-10)
}

test "all but a ten-thousandth of the light is within reach" {
  order = each(0..=100)
  expect overlap(order, order, reach(order)) > 0.9999
}
