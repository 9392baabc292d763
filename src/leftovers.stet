// Finds the pictures of planes that a bench doesn't have.
import ./picture_name

// Returns those names, in order of number.
pub fn among(names: [Text], plane_count: Int) -> List<Text> {
  // No number begins with 0, so a longer name has a greater one.
  names.filter(name => is_leftover(name, plane_count)).sorted_by(name => (name.size, name[..]))
}

fn is_leftover(name: Str, plane_count: Int) -> Bool {
  digits = picture_name.plane_digits(name) else return false
  number = digits.to_int() else return true  // It's too large for an Int.
  number > plane_count
}
