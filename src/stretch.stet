// The stretches of a bench. Each runs from the start or a lens to the next lens or the bench's end.
import ./beam { Beam }
import ./bench { Bench }
import ./length { Length, Meters, longest }
import ./precise { Precise }
import ./tracing { Stop, Trace }

const nanometer: Meters = 0.000_000_001

// `beam` is the beam at the start, and `end_gouy` is its Gouy phase at the end.
pub data Stretch { start: Meters, end: Meters, beam: Beam, end_gouy: F64 } where start <= end

// A trace's floats are good for widths, but they'd misplace the waist of a wide, collimated beam:
// by 2 nm where a 2 mm beam is expanded tenfold, and by 100 nm for a 5 mm one. So the stretches are
// followed again, with twice the digits. Lengths are in picometers here, so they're exact.
type PreciseBeam { past_waist: Precise, rayleigh_range: Precise, gouy: Precise }

const picometers_per_meter = Precise(1e12)

fn in_picometers(length: Meters) -> Precise { Precise.of_int(length.units) }

fn PreciseBeam.cross_gap(edit self, gap: Precise) {
  before = @past_waist
  @past_waist = before.plus(gap)
  across = @rayleigh_range.squared().plus(before.times(@past_waist))
  @gouy = @gouy.plus(Precise(gap.times(@rayleigh_range).rounded.atan2(across.rounded)))
}

// This is Newton's form, which takes a waist at one focal plane to exactly the other.
fn PreciseBeam.cross_lens(edit self, focal_length: Precise) {
  to_focus = focal_length.minus(@past_waist)
  magnification = focal_length.squared().over(to_focus.squared().plus(@rayleigh_range.squared()))
  @past_waist = magnification.times(to_focus).minus(focal_length)
  @rayleigh_range = magnification.times(@rayleigh_range)
}

fn PreciseBeam.cross_stretch(edit self, wavelength: F64, start: Meters, end: Meters) -> Stretch {
  beam = Beam {
    wavelength,
    past_waist: @past_waist.over(picometers_per_meter).rounded,
    rayleigh_range: @rayleigh_range.over(picometers_per_meter).rounded,
    gouy: @gouy.rounded,
  }

  @cross_gap(in_picometers(end - start))
  Stretch { start, end, beam, end_gouy: @gouy.rounded }
}

spec fn lens_places(stops: [Stop]) -> [Meters] {
  stops.filter(stop => stop.part is :lens(_)).map(stop => stop.at)
}

pub fn along(bench: Bench, trace: Trace) -> List<Stretch> {
  // The stretches run from the bench's start to its end, and meet just where the lenses stand.
  claim result.map(stretch => stretch.start) == [0] + lens_places(trace.stops)
  claim result.map(stretch => stretch.end) == lens_places(trace.stops) + [bench.layout.length]

  var beam = PreciseBeam {
    past_waist: in_picometers(-bench.waist.at),
    rayleigh_range: Precise(trace.input.rayleigh_range).times(picometers_per_meter),
    gouy: Precise(0),
  }

  var stretches = List<Stretch>(), start: Meters = 0
  for index, stop in trace.stops {
    invariant stretches.map(stretch => stretch.end) == lens_places(trace.stops[..index])
    invariant stretches.map(stretch => stretch.start) + [start]
      == [0] + lens_places(trace.stops[..index])

    :lens(focal_length) = stop.part else continue
    stretches.push(beam.cross_stretch(trace.input.wavelength, start, stop.at))
    beam.cross_lens(in_picometers(focal_length))
    start = stop.at
  }

  stretches.push(beam.cross_stretch(trace.input.wavelength, start, bench.layout.length))
  stretches
}

pub fn Stretch.has(self, place: Length?) -> Bool { place is some(at) and @start <= at <= @end }

// The rounded place that's this many meters past the stretch's start, or none if that's more than
// 1,000 km from the bench's start.
pub fn Stretch.place(self, offset: F64) -> Length? {
  if offset.abs() > 3 * F64(longest) { return none }  // It might not fit in Meters.

  // Cutting it down to a picometer can't change which nanometer is nearest.
  exact = @start + (Meters.from_float(offset, :floor) else panic("the offset is in range"))
  Length.of(@rounded(exact))
}

fn Stretch.rounded(self, at: Meters) -> Meters {
  // These distances are in picometers.
  spec to_end = min((at.units - @start.units).abs(), (at.units - @end.units).abs())
  spec moved = (result.units - at.units).abs()
  claim if to_end <= 1000 {
    (result == @start or result == @end) and moved == to_end
  } else {
    result.units % 1000 == 0 and moved <= 500
  }

  // Rounding takes nothing out of the stretch, and brings in only what's within a nanometer of it.
  claim (@start <= result <= @end) == (@start.units - 1000 <= at.units <= @end.units + 1000)

  nearer_end = if at - @start <= @end - at { @start } else { @end }
  if (at - nearer_end).abs() <= nanometer { return nearer_end }
  Meters.units((at.units + nanometer.units / 2).floor_div(nanometer.units) * nanometer.units)
}

// Where the fundamental mode is narrowest, whether or not that's in the stretch.
pub fn Stretch.waist_place(self) -> Length? { @place(-@beam.past_waist) }
