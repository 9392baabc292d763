type Large = Int where -(1 << 61) <= it <= 1 << 61

fn distance(first: Precise, second: Precise) -> F64 { first.minus(second).rounded.abs() }

test "whole numbers add up exactly" (first: Large, second: Large) {
  sum = Precise.of_int(first).plus(Precise.of_int(second))
  expect distance(sum, Precise.of_int(first + second)) == 0
  expect distance(sum, Precise.of_int(first + second + 1)) == 1
}

test "a product keeps the digits that a float would drop" (first: i32, second: i32) {
  product = Precise.of_int(first).times(Precise.of_int(second))
  expect distance(product, Precise.of_int(Int(first) * second)) == 0
}

test "dividing undoes multiplying" (first: Large, second: Large) {
  (value, factor) = (Precise.of_int(first), Precise.of_int(second.abs() + 1))
  expect distance(value.times(factor).over(factor), value) <= value.rounded.abs() * 1e-30
}
