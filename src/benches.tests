// Kinds of bench for tests to generate.

pub type Millimeters = Int where 1 <= it <= 2000

// Each of these goes from the front focal plane of a lens to its back one. That takes a waist to a
// waist, and adds a quarter turn.
pub type Cells = List<Millimeters> where 1 <= it.size <= 4

pub fn cells_text(cells: [Millimeters]) -> Text {
  cells.map(focus => "gap {focus} mm\nlens {focus} mm\ngap {focus} mm\n").join("")
}

pub type Centimeters = Int where -60 <= it <= 60
pub type Pairs = List<(Centimeters, Centimeters)> where it.size <= 6

// Each pair is a lens, unless its focal length would be 0, and then a gap.
pub fn pairs_text(waist_at: Centimeters, pairs: Pairs) -> Text {
  var text = "mode 0 0 weight 1 phase 0 deg\nwaist 0.3 mm at {waist_at} cm\n"
  for (focal_length, gap) in pairs {
    if focal_length != 0 { text.add("lens {focal_length} cm\n") }
    text.add("gap {gap.abs()} cm\n")
  }

  text
}
