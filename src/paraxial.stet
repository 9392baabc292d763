// Finds where a beam is too steep for paraxial optics, which all of the formulas assume.
import ./beam { Beam }
import ./bench { Bench }
import ./mix { Mix }
import ./tracing { Stop, Trace }

// In radians.
const max_steepness = 0.2

// A mode of order k spreads sqrt(2k + 1) times as fast as the fundamental.
fn is_too_steep(beam: Beam, mix: Mix) -> Bool {
  beam.divergence() * F64(2 * mix.highest_order + 1).sqrt() > max_steepness
}

fn is_steep_lens(stop: Stop, mix: Mix) -> Bool {
  stop.part is :lens(_) and is_too_steep(stop.beam, mix)
}

pub fn first_steep_line(bench: Bench, path: Trace) -> Int? {
  if is_too_steep(path.input, bench.mix) { return bench.waist_line }
  path.stops.first_where(stop => is_steep_lens(stop, bench.mix))?.line
}
