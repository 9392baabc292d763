// Follows the beam through every element of a bench.
import ./beam { Beam }
import ./bench { Bench }
import ./layout { Part }
import ./length { Meters, longest }
import ./refusal { Refusal }

// The beam just after an element, which ends `at` that distance along the bench.
pub data Stop { line: Int, at: Meters, part: Part, beam: Beam }

// What an element does to the beam that reaches it.
spec fn through(part: Part, beam: Beam) -> Beam {
  match part {
    :gap(gap) => beam.after_gap(F64(gap))
    :lens(focal_length) => beam.after_lens(F64(focal_length))
  }
}

spec fn thickness(part: Part) -> Meters {
  if part is :gap(gap) { gap } else { 0 }
}

// Each stop carries on from the one before it, so the beam never starts again.
spec fn is_unbroken(input: Beam, stops: [Stop]) -> Bool {
  every index, stop in stops {
    if index == 0 {
      stop.at == thickness(stop.part) and identical(stop.beam, through(stop.part, input))
    } else {
      stop.at == stops[index - 1].at + thickness(stop.part)
        and identical(stop.beam, through(stop.part, stops[index - 1].beam))
    }
  }
}

pub type Trace { pub readonly input: Beam, pub readonly stops: List<Stop> }
  claim @input.gouy == 0
  claim is_unbroken(@input, @stops)
  claim every later in 0..@stops.size {
    every earlier in 0..later { @stops[earlier].at <= @stops[later].at }
  }

pub fn Trace.new(bench: Bench) -> Trace {
  // The beam starts as far from its waist as the bench says, and meets every element once, in
  // order.
  claim if succeeds {
    identical(result.input, Beam {
      ..Beam.at_waist(F64(bench.wavelength), F64(bench.waist.radius)),
      past_waist: F64(-bench.waist.at),
    })
      and result.stops.map(stop => stop.part) == bench.layout.elements.map(element => element.part)
      and result.stops.map(stop => stop.line) == bench.layout.elements.map(element => element.line)
  }

  at_waist = Beam.at_waist(F64(bench.wavelength), F64(bench.waist.radius))
  input = Beam { ..at_waist, past_waist: F64(-bench.waist.at) }

  // The waist itself is never too wide, though rounding can put its radius a hair over.
  if bench.waist.at != 0 and input.radius() > F64(longest) {
    fail Refusal { line: bench.waist.line, problem: :beam_too_wide }
  }

  var stops = List<Stop>(), beam = input, at: Meters = 0
  for element in bench.layout.elements {
    invariant if stops.last() is some(last) {
      at == last.at and identical(beam, last.beam)
    } else {
      at == 0 and identical(beam, input)
    }

    at += element.length()
    beam = match element.part {
      :gap(gap) => beam.after_gap(F64(gap))
      :lens(focal_length) => beam.after_lens(F64(focal_length))
    }

    // A row of lenses can widen the beam exponentially, which would soon overflow a float.
    if beam.radius() > F64(longest) { fail Refusal { line: element.line, problem: :beam_too_wide } }

    stops.push(Stop { line: element.line, at, part: element.part, beam })
  }

  Trace { input, stops }
}

// Where a lens stands, this is the beam just after it.
pub fn Trace.beam_at(self, at: Meters) -> Beam {
  // It has been through just the elements that end at or before that place, and the rest of the way
  // is free space.
  claim if @stops.all(stop => stop.at > at) { identical(result, @input.after_gap(F64(at))) }
  claim every index, stop in @stops {
    if stop.at <= at and @stops[index + 1..].all(later => later.at > at) {
      identical(result, stop.beam.after_gap(F64(at - stop.at)))
    }
  }

  passed = @stops.partition_point(stop => stop.at <= at)
  last = @stops[..passed].last() else return @input.after_gap(F64(at))
  last.beam.after_gap(F64(at - last.at))
}

// The Gouy phase is the same on both sides of every lens on a bench.
pub proof fn no_jump_at_a_lens(trace: Trace, index: Size) {
  require index < trace.stops.size, trace.stops[index].part is :lens(_)
  claim identical(
    trace.stops[index].beam.gouy,
    if index == 0 { trace.input.gouy } else { trace.stops[index - 1].beam.gouy },
  )
}
