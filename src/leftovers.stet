// Finds the pictures of planes that a bench doesn't have.

// Returns those names, in order of number.
pub fn among(names: [Text], plane_count: Int) -> List<Text> {
  // No number begins with 0, so a longer name has a greater one.
  names.filter(name => is_leftover(name, plane_count)).sorted_by(name => (name.size, name[..]))
}

fn is_leftover(name: Str, plane_count: Int) -> Bool {
  digits = plane_digits(name) else return false
  number = digits.to_int() else return true  // It's too large for an Int.
  number > plane_count
}

// The number in a name that the program gives to a plane's picture.
fn plane_digits(name: Str) -> Str? {
  digits = try (try name.strip_prefix("plane-")).strip_suffix(".ppm")
  [first, ..] = digits.bytes else return none
  if first != '0' and digits.bytes.all(byte => byte.is_digit()) { digits } else { none }
}
