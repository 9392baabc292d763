// Follows the beam through every element of a bench.
import ./beam { Beam }
import ./bench { Bench }
import ./layout { Part }
import ./length { Meters, longest }
import ./refusal { Refusal }

// The beam just after an element, which ends `at` that distance along the bench.
pub data Stop { at: Meters, part: Part, beam: Beam }

pub type Trace { pub readonly input: Beam, pub readonly stops: List<Stop> }

pub fn Trace.new(bench: Bench) -> Trace {
  input = Beam.at_waist(F64(bench.wavelength), F64(bench.waist))
  var stops = List<Stop>(), beam = input, at: Meters = 0
  for element in bench.layout.elements {
    at += element.length()
    beam = match element.part {
      :gap(gap) => beam.after_gap(F64(gap))
      :lens(focal_length) => beam.after_lens(F64(focal_length))
    }

    // A row of lenses can widen the beam exponentially, which would soon overflow a float.
    if beam.radius() > F64(longest) { fail Refusal { line: element.line, problem: :beam_too_wide } }

    stops.push(Stop { at, part: element.part, beam })
  }

  Trace { input, stops }
}

// Where a lens stands, this is the beam just after it.
pub fn Trace.beam_at(self, at: Meters) -> Beam {
  passed = @stops.partition_point(stop => stop.at <= at)
  last = @stops[..passed].last() else return @input.after_gap(F64(at))
  last.beam.after_gap(F64(at - last.at))
}
