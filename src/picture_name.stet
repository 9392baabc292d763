// The names of the files that a run saves.

pub const side_view = "side.ppm"

pub fn of_plane(number: Int) -> Text { "plane-{number}.ppm" }

// Returns the number in a name of that form, or none for any other name. It may be too large for an
// Int.
pub fn plane_digits(name: Str) -> Str? {
  digits = try (try name.strip_prefix("plane-")).strip_suffix(".ppm")
  [first, ..] = digits.bytes else return none
  if first != '0' and digits.bytes.all(byte => byte.is_digit()) { digits } else { none }
}
