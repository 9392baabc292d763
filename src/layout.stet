// What stands where on the bench.
import ./length { Length, Meters, longest }
import ./refusal { Refusal }

// A converging lens has a positive focal length.
pub type FocalLength = Length where it != 0
pub type Part = gap(Length) | lens(FocalLength)

pub data Element { line: Int, part: Part }

// Where a plane is asked for: at a distance from the start, at the waist with this number, or where
// the beam has this Gouy phase, in radians.
pub type Target = place(Length) | waist(Int) | gouy(F64)

// A plane that's marked for a cross-section.
pub data Plane { line: Int, target: Target }

pub fn Element.length(self) -> Length {
  match @part {
    :gap(gap) => gap
    :lens(_) => 0
  }
}

spec fn total_length(elements: [Element]) -> Meters {
  elements.sum(element => if element.part is :gap(gap) { gap } else { 0 })
}

spec fn has_negative_gap(element: Element) -> Bool { element.part is :gap(gap) and gap < 0 }

spec fn is_outside(plane: Plane, end: Meters) -> Bool {
  plane.target is :place(at) and not (0 <= at <= end)
}

// A refusal tells of a problem that the bench really has. It names the first negative gap if
// there's one, and if it's about a plane, it names the first that's outside.
spec fn is_right_refusal(refusal: Refusal, elements: [Element], planes: [Plane]) -> Bool {
  if elements.first_where(has_negative_gap) is some(first) {
    refusal.problem is :negative_gap and refusal.line == first.line
  } else {
    match refusal.problem {
      :bench_too_long => total_length(elements) > longest
      :plane_outside(end) => end == total_length(elements)
        and planes.first_where(plane => is_outside(plane, end)) is some(first)
        and refusal.line == first.line
      else => false
    }
  }
}

pub type Layout {
  pub readonly elements: List<Element>,
  pub readonly planes: List<Plane>,
  pub readonly length: Length,
}
  claim @length == total_length(@elements)
  claim every element in @elements { not has_negative_gap(element) }
  claim every plane in @planes { not is_outside(plane, @length) }

pub fn Layout.new(elements: [Element], planes: [Plane]) -> Layout {
  // A sound bench is accepted as it was written, and no other is.
  claim succeeds
    == ((every element in elements { not has_negative_gap(element) })
      and total_length(elements) <= longest
      and every plane in planes { not is_outside(plane, total_length(elements)) })
  claim if succeeds {
    result.elements == elements and identical(result.planes, planes)
  }

  // Any other is refused for the right reason.
  claim if fails Refusal(refusal) { is_right_refusal(refusal, elements, planes) }

  if elements.first_where(element => element.length() < 0) is some(element) {
    fail Refusal { line: element.line, problem: :negative_gap }
  }

  var length: Length = 0
  for element in elements {
    length = Length.of(length + element.length())
      else fail Refusal { line: element.line, problem: :bench_too_long }
  }

  outside = planes.first_where(plane => plane.target is :place(at) and (at < 0 or at > length))
  if outside is some(plane) {
    fail Refusal { line: plane.line, problem: :plane_outside(length) }
  }

  Layout { elements, planes, length }
}
