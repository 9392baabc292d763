// Finds the cross-sections that are brighter than the bench's scale.
import ./exposure { Intensity, Scale }

// Their planes' numbers, in order, and the highest of their tops.
pub data Overexposure { numbers: List<Int>, highest: Intensity }

// `tops` has where each plane's intensity plot ends. Returns none if no plot goes past the scale.
pub fn among(tops: [Intensity], scale: Scale) -> Overexposure? {
  highest = try tops.max_by(top => top)
  if highest <= scale { return none }
  var numbers = List<Int>()
  for index, top in tops {
    if top > scale { numbers.push(index + 1) }
  }

  Overexposure { numbers, highest }
}
