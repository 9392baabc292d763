// The light in one plane across the bench: the sum of the modes, each with its own Gouy phase.
//
// The field is taken to vary as exp(i(wt - kz)), so a Gouy phase adds to a mode's phase. The phase
// that all modes share, from kz and from the wavefront's curvature, is left out.
import ./beam { Beam }
import ./hermite
import ./mix { Mix, Mode, Order }

// A complex amplitude.
pub data Amplitude { re: F64, im: F64 }

pub Amplitude is vector

pub const dark = Amplitude { re: 0, im: 0 }

fn Amplitude.turned(phase: F64) -> Amplitude { Amplitude { re: phase.cos(), im: phase.sin() } }

pub fn Amplitude.power(self) -> F64 { @re * @re + @im * @im }

pub fn Amplitude.phase(self) -> F64 { @im.atan2(@re) }

// The real part of one amplitude times the other's conjugate.
fn Amplitude.dot(self, other: Amplitude) -> F64 { @re * other.re + @im * other.im }

fn Amplitude.conjugate(self) -> Amplitude { Amplitude { re: @re, im: -@im } }

fn Amplitude.times(self, other: Amplitude) -> Amplitude {
  Amplitude { re: @re * other.re - @im * other.im, im: @re * other.im + @im * other.re }
}

type Term { m: Order, n: Order, amplitude: Amplitude }

pub type Pattern {
  terms: List<Term>,
  // The highest m or n of the terms. They leave out a mode whose weight the mix has rounded to 0.
  pub readonly highest_drawn_order: Order,
  // The meters in one unit of the Hermite functions' argument.
  pub readonly unit: F64,
}

// A mode's part of the field, which is turned by its input phase and its own Gouy phase.
spec fn term_of(mode: Mode, beam: Beam) -> Term {
  phase = mode.phase + F64(mode.m + mode.n + 1) * beam.gouy
  amplitude = Amplitude { re: phase.cos() * mode.weight, im: phase.sin() * mode.weight }
  Term { m: mode.m, n: mode.n, amplitude }
}

pub fn Pattern.new(mix: Mix, beam: Beam) -> Pattern {
  // Every mode that has any light is in the sum once, and nothing else is.
  claim identical(
    result.terms,
    mix.modes.filter(mode => mode.weight != 0).map(mode => term_of(mode, beam)),
  )

  var terms = List<Term>(), highest_drawn_order: Order = 0
  for mode in mix.modes {
    if mode.weight == 0 { continue }
    amplitude = Amplitude.turned(mode.phase + mode.gouy(beam)) * mode.weight
    terms.push(Term { m: mode.m, n: mode.n, amplitude })
    highest_drawn_order = max(highest_drawn_order, max(mode.m, mode.n))
  }

  Pattern { terms, highest_drawn_order, unit: beam.radius() / 2.0.sqrt() }
}

// How far from the axis there's any light worth drawing, in meters.
pub fn Pattern.reach(self) -> F64 { hermite.reach(@highest_drawn_order) * @unit }

// The same pattern with x and y exchanged.
pub fn Pattern.transposed(self) -> Pattern {
  Pattern { ..self, terms: @terms.map(term => Term { ..term, m: term.n, n: term.m }) }
}

// Twice the standard deviation of the light along x, in meters. For the fundamental mode that's the
// beam's radius.
pub fn Pattern.half_width(self) -> F64 {
  by_orders = Map.of(@terms, term => ((Int(term.m), Int(term.n)), term.amplitude))

  // Multiplying by x links each Hermite function only to its two neighbors, so the moments are sums
  // over modes that are at most two orders apart.
  var mean = 0.0, mean_square = 0.0
  for term in @terms {
    m = F64(term.m)
    one_up = by_orders.get((term.m + 1, term.n)) else dark
    two_up = by_orders.get((term.m + 2, term.n)) else dark
    mean += term.amplitude.dot(one_up) * (2 * (m + 1)).sqrt()
    mean_square += term.amplitude.power() * (m + 0.5)
    mean_square += term.amplitude.dot(two_up) * ((m + 1) * (m + 2)).sqrt()
  }

  2 * (mean_square - mean * mean).sqrt() * @unit
}

// How a mix's width along x changes as it travels. Its variance, in a pattern's units, is `steady`
// plus the real part of `swing`, which turns twice as fast as the beam's Gouy phase.
pub type Spread { steady: F64, swing: Amplitude }

// The pattern has to be the one at the input. The sums are those of `half_width`, with their
// phases.
pub fn Spread.new(input: Pattern) -> Spread {
  by_orders = Map.of(input.terms, term => ((Int(term.m), Int(term.n)), term.amplitude))
  var mean_square = 0.0, one_apart = dark, two_apart = dark
  for term in input.terms {
    m = F64(term.m)
    one_up = by_orders.get((term.m + 1, term.n)) else dark
    two_up = by_orders.get((term.m + 2, term.n)) else dark
    mean_square += term.amplitude.power() * (m + 0.5)
    one_apart += term.amplitude.conjugate() * one_up * (m + 1).sqrt()
    two_apart += term.amplitude.conjugate() * two_up * ((m + 1) * (m + 2)).sqrt()
  }

  Spread { steady: mean_square - one_apart.power(), swing: two_apart - one_apart * one_apart }
}

// The least half-width that a mix has in free space, and how far ahead it has it, in meters.
pub data Narrowest { offset: F64, half_width: F64 }

pub fn Spread.narrowest(self, beam: Beam) -> Narrowest {
  waist = beam.moved_to_waist()
  swing = @swing * Amplitude.turned(2 * waist.gouy)

  // At t Rayleigh ranges past the waist, and in the units there, the variance is the parabola
  // (steady + swing.re) - 2 swing.im t + (steady - swing.re) t^2.
  ranges = swing.im / (@steady - swing.re)
  variance = @steady + swing.re - swing.im * ranges
  Narrowest {
    offset: ranges * beam.rayleigh_range - beam.past_waist,
    half_width: 2 * variance.sqrt() * (waist.radius() / 2.0.sqrt()),
  }
}

// The field along one line of constant y, as an amplitude for each Hermite function of x.
pub type Line { amplitudes: List<Amplitude> }

// `at_y` holds the Hermite functions at that y, up to the pattern's highest drawn order.
pub fn Pattern.line(self, at_y: [F64]) -> Line {
  var amplitudes = List.filled(@highest_drawn_order + 1, dark)
  for term in @terms { amplitudes[term.m] += term.amplitude * at_y[term.n] }
  Line { amplitudes }
}

// `at_x` holds the Hermite functions at that x. The result's power is per square unit.
pub fn Line.field(self, at_x: [F64]) -> Amplitude {
  var field = dark
  for order, amplitude in @amplitudes { field += amplitude * at_x[order] }
  field
}

// The power along the whole line, per unit of y. The Hermite functions are orthonormal, so they
// don't interfere in this sum.
pub fn Line.power(self) -> F64 { @amplitudes.sum(amplitude => amplitude.power()) }
