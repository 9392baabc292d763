// Puts a picture's intensities in a range of their own, which runs from 0 to a top.

pub type Intensity = F64 where 0 <= it <= F64.max_value()

// The top that a bench's `scale` line asks for, in watts per square millimeter.
pub type Scale = Intensity where 1e-30 <= it <= 1e30

// A place in a picture's range, from its bottom to its top.
pub type Level = F64 where 0 <= it <= 1

pub type Exposure { pub readonly intensities: List<Intensity>, pub readonly top: Intensity }
  claim every intensity in @intensities { intensity <= @top }

// The top is the bench's scale if it has one, unless an intensity would go past that.
pub fn Exposure.new(take intensities: List<Intensity>, scale: Scale? = none) -> Exposure {
  claim identical(result.intensities, old intensities)

  // The range is as tall as was asked, and otherwise no taller than it has to be.
  claim result.top >= (scale else 0)
  claim result.top == (scale else 0)
    or any intensity in result.intensities { intensity == result.top }

  var top: Intensity = scale else 0
  for intensity in intensities {
    if intensity > top { top = intensity }
  }

  Exposure { intensities, top }
}

pub fn Exposure.level(self, index: Size) -> Level {
  require index < @intensities.size

  // Nothing is clipped, and yet no level is past the top of the range.
  claim never panics
  claim result == if @top == 0 { 0 } else { @intensities[index] / @top }

  if @top == 0 { 0 } else { @intensities[index] / @top }
}
