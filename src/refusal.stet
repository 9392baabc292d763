// Why a bench file is refused, and how to tell its author.
import printf
import ./length { Length, LengthError, Meters, in_millimeters }
import ./mix { max_order }

pub data Refusal { line: Int, problem: Problem }

pub type Problem =
  | unknown_keyword
  | malformed(Form)
  | bad_length(LengthError)
  | not_positive(Keyword)
  | repeated(Keyword)
  | bad_order
  | bad_weight
  | bad_phase
  | bad_waist_number
  | bad_scale
  | zero_focal_length
  | negative_gap
  | bench_too_long
  | beam_too_wide
  | plane_outside(bench_length: Length)
  | no_such_waist(last: Int)
  | waist_not_reached(place: Length?, start: Meters, end: Meters)
  | negative_gouy
  | gouy_not_reached(at_end: F64)

// The word that begins a line.
pub type Keyword = wavelength | waist | mode | gap | lens | plane | scale

// The shape that a line's words should have had.
pub table Form | example: Str {
  wavelength   | "wavelength 632.8 nm"
  waist        | "waist 0.5 mm"
  waist_at     | "waist 0.5 mm at 250 mm"
  mode         | "mode 1 0 weight 0.5 phase 90 deg"
  gap          | "gap 200 mm"
  lens         | "lens 100 mm"
  plane        | "plane 150 mm"
}

// Something that the file has to have, so there's no line to blame.
pub table Missing | message: Str {
  waist           | "there's no waist; add a line such as `waist 0.5 mm`"
  light           | "no mode has any weight; add a line such as `mode 0 0 weight 1 phase 0 deg`"
}

pub fn Refusal.message(self) -> Text { "line {@line}: {@problem.message()}" }

fn Problem.message(self) -> Text {
  match self {
    :unknown_keyword => "a line begins with one of: {Keyword.all.map(word => word.name).join(", ")}"
    :malformed(form) => "expected a line such as `{form.example}`"
    :bad_length(:not_a_number) => "the length isn't a number"
    :bad_length(:unknown_unit) => "a length's unit is nm, um, mm, cm or m"
    :bad_length(:too_long) => "a length can't be more than 1,000 km"
    :not_positive(keyword) => "the {keyword.name} has to be more than 0"
    :repeated(keyword) => "this {keyword.name} was already given"
    :bad_order => "a mode's orders are whole numbers from 0 to {max_order}"
    :bad_weight => "a weight is a number that's 0 or more"
    :bad_phase => "a phase is a number, and then deg or rad"
    :bad_waist_number => "a waist's number is whole, and 0 or more, as in `plane waist 1`"
    :bad_scale => "a scale is a number from 1e-30 to 1e30, and then W/mm2 or W/mm²"
    :zero_focal_length => "a focal length can't be 0"
    :negative_gap => "a gap can't be negative"
    :bench_too_long => "the bench can't be longer than 1,000 km"
    :beam_too_wide => "the beam's radius grows past 1,000 km here"
    :plane_outside(end) =>
      "the plane is outside the bench, which runs from 0 to {in_millimeters(end)} mm"
    :no_such_waist(last) => "there's no such waist, as this bench's last is waist {last}"
    :waist_not_reached(place, start, end) => {
      at = place.map(meters => "at {in_millimeters(meters)} mm") else "far (over 1,000 km away)"
      "the waist isn't reached: it's {at}, and its stretch runs from "
        + "{in_millimeters(start)} to {in_millimeters(end)} mm"
    }
    :negative_gouy => "a Gouy phase can't be negative"
    :gouy_not_reached(at_end) => {
      degrees = printf.format_double(at_end.to_degrees(), 'g', 12)
      "the Gouy phase isn't reached: it's only {degrees} deg at the bench's end"
    }
  }
}
