// Finds the cross-sections that are brighter than the bench's scale.
import ./exposure { Intensity, Scale }

// Their planes' numbers, in order, and the highest of their tops.
pub data Overexposure { numbers: List<Int>, highest: Intensity }

// `tops` has where each plane's intensity plot ends. Returns none if no plot goes past the scale.
pub fn among(tops: [Intensity], scale: Scale) -> Overexposure? {
  // Every plot that goes past the scale is named, once and in order, and no other is.
  claim (result is none) == every top in tops { top <= scale }
  claim if result is some(over) {
    over.numbers == range_list(1, tops.size + 1).filter(number => tops[number - 1] > scale)
  }

  // Every plot fits under the highest, which is one of them.
  claim if result is some(over) {
    (every top in tops { top <= over.highest }) and any top in tops { top == over.highest }
  }

  highest = try tops.max_by(top => top)
  if highest <= scale { return none }
  var numbers = List<Int>()
  for index, top in tops {
    if top > scale { numbers.push(index + 1) }
  }

  Overexposure { numbers, highest }
}
