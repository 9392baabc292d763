// Lengths as a bench file writes them, such as 150 mm.
import decimal

// Meters, exact to the picometer, so that gaps of 0.1 m and 0.7 m end just where a plane at 0.8 m
// is.
pub type Meters = Decimal(12)

// 1,000 km, which leaves room to add two lengths without overflow.
pub const longest: Meters = 1_000_000

pub type Length = Meters where -longest <= it <= longest
pub type PositiveLength = Length where it > 0

pub type LengthError = not_a_number | unknown_unit | too_long

table power_of_ten(unit: Str) -> Int? {
  "nm"                 => -9
  "um" or "µm" or "μm" => -6
  "mm"                 => -3
  "cm"                 => -2
  "m"                  => 0
  else                 => none
}

// Rounds away from zero, so that a negative gap stays negative however small it is, and gaps never
// add up to less than they do on paper.
pub fn read(number: Str, unit: Str) -> Length {
  written = decimal.split(number) else fail LengthError.not_a_number
  unit_power = power_of_ten(unit) else fail LengthError.unknown_unit
  (digits, power) = written.significant()
  size = picometers(digits, power + unit_power + 12) else fail LengthError.too_long
  Length.of(Meters.units(if written.is_negative { -size } else { size }))
    else fail LengthError.too_long
}

// Returns digits times 10^power, rounded up, or none if that doesn't fit. The last digit isn't 0.
fn picometers(digits: Str, power: Int) -> Int? {
  if digits.is_empty() { return 0 }
  if power >= 0 { return decimal.from_digits(try digits.to_int(), power, 0) }
  whole_digits = digits.size + power
  if whole_digits <= 0 { return 1 }
  (try digits[..whole_digits].to_int()).checked_add(1)
}

// The exact number of millimeters, with no unit.
pub fn in_millimeters(length: Meters) -> Text {
  decimal.text(length.units, 9).without_trailing_zeros()
}
