// Numbers with about 32 digits, each kept as the sum of two floats (double-double arithmetic).

// `rounded` is the nearest float, and `rest` is what that leaves out.
pub type Precise { pub readonly rounded: F64, rest: F64 }

pub fn Precise.new(value: F64) -> Precise { Precise { rounded: value, rest: 0 } }

// This is exact, even for a number that a float can't hold.
pub fn Precise.of_int(whole: Int) -> Precise {
  (billions, ones) = (whole / 1_000_000_000, whole % 1_000_000_000)
  Precise(F64(billions)).times(Precise(1e9)).plus(Precise(F64(ones)))
}

// Knuth's two-sum. What looks as if it cancels is the rounding error of the first addition.
fn exact_sum(first: F64, second: F64) -> Precise {
  rounded = first + second
  second_part = rounded - first
  Precise { rounded, rest: (first - (rounded - second_part)) + (second - second_part) }
}

pub fn Precise.plus(self, other: Precise) -> Precise {
  sum = exact_sum(@rounded, other.rounded)
  exact_sum(sum.rounded, sum.rest + (@rest + other.rest))
}

pub fn Precise.minus(self, other: Precise) -> Precise {
  @plus(Precise { rounded: -other.rounded, rest: -other.rest })
}

pub fn Precise.times(self, other: Precise) -> Precise {
  product = @rounded * other.rounded
  error = @rounded.mul_add(other.rounded, -product)
  exact_sum(product, error + (@rounded * other.rest + @rest * other.rounded))
}

pub fn Precise.squared(self) -> Precise { @times(self) }

pub fn Precise.over(self, other: Precise) -> Precise {
  quotient = @rounded / other.rounded
  remainder = @minus(other.times(Precise(quotient)))
  exact_sum(quotient, remainder.rounded / other.rounded)
}
