// Lengths as a bench file writes them, such as 150 mm.
import decimal

// Meters, exact to the picometer, so that gaps of 0.1 m and 0.7 m end just where a plane at 0.8 m
// is.
pub type Meters = Decimal(12)

// 1,000 km, which leaves room to add two lengths without overflow.
pub const longest: Meters = 1_000_000

pub type Length = Meters where -longest <= it <= longest
pub type PositiveLength = Length where it > 0

pub type LengthError = not_a_number | unknown_unit | too_long

table power_of_ten(unit: Str) -> Int? {
  "nm"                 => -9
  "um" or "µm" or "μm" => -6
  "mm"                 => -3
  "cm"                 => -2
  "m"                  => 0
  else                 => none
}

// The digits that are finer than a picometer, by decimal place, with the tenths at 1. It's a Map
// because a length such as 1e-999999999 m has few digits, but they're very far down.
type Fraction = Map<Int, Int>

// A length with every digit that was written. A whole number has an empty fraction.
type ExactLength { is_negative: Bool, picometers: Int, fraction: Fraction }

pub fn read(number: Str, unit: Str) -> Length { read_exact(number, unit).rounded_outward() }

// A place on the bench is rounded just as the end of one gap of that length would be.
pub fn read_place(number: Str, unit: Str) -> Length {
  var ruler = Ruler()
  ruler.read_gap(number, unit)
}

// Reads a row of gaps. It adds them up exactly, and rounds the place where each one ends to the
// nearest picometer, so that rounding never adds up and moves a lens past a plane.
pub type Ruler { fraction: Fraction }

pub fn Ruler.new() -> Ruler { Ruler { fraction: Map() } }

// Returns the distance from the last rounded place to the new one. A negative gap stays negative.
pub fn Ruler.read_gap(edit self, number: Str, unit: Str) -> Length {
  gap = read_exact(number, unit)
  if gap.is_negative { return gap.rounded_outward() }
  var picometers = gap.picometers - @rounded_fraction()
  for place, digit in gap.fraction { picometers += @add_digit(place, digit) }
  Length(Meters.units(picometers + @rounded_fraction()))
}

// A half goes up, so only the tenths matter.
fn Ruler.rounded_fraction(self) -> Int {
  if (@fraction.get(1) else 0) >= 5 { 1 } else { 0 }
}

// Returns the whole picometer that's carried out of the fraction, or 0.
fn Ruler.add_digit(edit self, place: Int, digit: Int) -> Int {
  var carry = digit
  for column in reverse 1..place + 1 {
    if carry == 0 { break }
    sum = (@fraction.get(column) else 0) + carry
    @fraction[column] = sum % 10
    carry = sum / 10
  }

  carry
}

// Rounds away from zero, so that a length keeps its sign however small it is.
fn ExactLength.rounded_outward(self) -> Length {
  size = @picometers + if @fraction.is_empty() { 0 } else { 1 }
  Length(Meters.units(if @is_negative { -size } else { size }))
}

fn read_exact(number: Str, unit: Str) -> ExactLength {
  written = decimal.split(number) else fail LengthError.not_a_number
  unit_power = power_of_ten(unit) else fail LengthError.unknown_unit
  (digits, power) = written.significant()

  // The picometers' decimal point comes after this many digits, and may be outside them.
  point = digits.size + power + unit_power + 12
  picometers = whole_number(digits, point) else fail LengthError.too_long
  var fraction: Fraction = Map()
  for index in max(point, 0)..digits.size { fraction[index + 1 - point] = digits[index] - '0' }

  if picometers > longest.units or (picometers == longest.units and not fraction.is_empty()) {
    fail LengthError.too_long
  }

  ExactLength { is_negative: written.is_negative, picometers, fraction }
}

// Returns the number before the point, or none if that doesn't fit. The first digit isn't 0, so a
// huge number soon overflows.
fn whole_number(digits: Str, point: Int) -> Int? {
  var whole = 0
  for place in 0..point {
    digit = if place < digits.size { digits[place] - '0' } else { 0 }
    whole = try (try whole.checked_mul(10)).checked_add(digit)
  }

  whole
}

// The exact number of millimeters, with no unit.
pub fn in_millimeters(length: Meters) -> Text {
  decimal.text(length.units, 9).without_trailing_zeros()
}
