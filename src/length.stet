// Lengths as a bench file writes them, such as 150 mm.
import decimal

// Meters, exact to the picometer, so that gaps of 0.1 m and 0.7 m end just where a plane at 0.8 m
// is.
pub type Meters = Decimal(12)

// 1,000 km, which leaves room to add two lengths without overflow.
pub const longest: Meters = 1_000_000

pub type Length = Meters where -longest <= it <= longest
pub type PositiveLength = Length where it > 0

pub type LengthError = not_a_number | unknown_unit | too_long

table power_of_ten(unit: Str) -> Int? {
  "nm"                 => -9
  "um" or "µm" or "μm" => -6
  "mm"                 => -3
  "cm"                 => -2
  "m"                  => 0
  else                 => none
}

// A length as it's written, in units of 10^-30 m. That holds every digit that a script prints for a
// float of a picometer or more.
type FineLength = i128

const picometer: FineLength = 1_000_000_000_000_000_000

pub fn read(number: Str, unit: Str) -> Length { rounded(read_fine(number, unit)) }

// Reads a row of gaps. It rounds the place where each one ends, just as a plane's place is rounded,
// so that rounding never adds up and moves a lens past a plane.
pub type Ruler { overshoot: FineLength }

pub fn Ruler.new() -> Ruler { Ruler { overshoot: 0 } }

pub fn Ruler.read_gap(edit self, number: Str, unit: Str) -> Length {
  written = read_fine(number, unit)
  if written < 0 { return rounded(written) }
  gap = rounded(max(written - @overshoot, 0))
  @overshoot += picometer * gap.units - written
  gap
}

// Rounds away from zero, so that a negative length stays negative however small it is.
fn rounded(length: FineLength) -> Length {
  picometers = length.sign() * ((length.abs() + picometer - 1) / picometer)
  Length(Meters.units(Int(picometers)))
}

fn read_fine(number: Str, unit: Str) -> FineLength {
  written = decimal.split(number) else fail LengthError.not_a_number
  unit_power = power_of_ten(unit) else fail LengthError.unknown_unit
  (digits, power) = written.significant()
  size = whole_number(digits, power + unit_power + 30) else fail LengthError.too_long
  if size > picometer * longest.units { fail LengthError.too_long }
  if written.is_negative { -size } else { size }
}

// Returns digits times 10^power, rounded up, or none if that doesn't fit. There's no 0 at either
// end of the digits, so a huge power soon overflows, and a negative one always cuts something off.
fn whole_number(digits: Str, power: Int) -> i128? {
  if digits.is_empty() { return 0 }
  var whole: i128 = 0
  for place in 0..digits.size + power {
    digit = if place < digits.size { digits[place] - '0' } else { 0 }
    whole = try (try whole.checked_mul(10)).checked_add(digit)
  }

  if power < 0 { whole.checked_add(1) } else { whole }
}

// The exact number of millimeters, with no unit.
pub fn in_millimeters(length: Meters) -> Text {
  decimal.text(length.units, 9).without_trailing_zeros()
}
