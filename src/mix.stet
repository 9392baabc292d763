// The Hermite-Gaussian modes that make up the beam.
import ./beam { Beam }

// Beyond this, a mode's lobes are too fine for the pixels of a picture.
pub const max_order = 100

pub type Order = Int where 0 <= it <= max_order
pub type Weight = F64 where 0 <= it <= F64.max_value()

// A mode has m dark lines across x and n across y. Its weight is an amplitude, and its phase is the
// one that it has at the input, in radians.
pub data Mode { m: Order, n: Order, weight: Weight, phase: F64 }

// The Gouy phase that this mode has accumulated since the input.
pub fn Mode.gouy(self, beam: Beam) -> F64 {
  claim identical(result, F64(@m + @n + 1) * beam.gouy)

  F64(@m + @n + 1) * beam.gouy
}

pub fn Mode.name(self) -> Text { "HG{@m},{@n}" }

// The weights are scaled so that the whole mix has a power of 1.
pub type Mix {
  pub readonly modes: List<Mode>,
  // The highest m or n of the modes that were given any weight, even one that scaling rounds to 0.
  pub readonly highest_given_order: Order,
}

// Returns none if the modes carry no light. No two of them may have the same orders.
pub fn Mix.of(modes: [Mode]) -> Mix? {
  // Dividing by the largest weight first keeps the squares from overflowing or vanishing.
  largest = (try modes.max_by(mode => mode.weight)).weight
  if largest == 0 { return none }
  norm = modes.sum(mode => (mode.weight / largest).powi(2)).sqrt()
  Mix {
    modes: modes.map(mode => Mode { ..mode, weight: mode.weight / largest / norm }),
    highest_given_order: try modes
      .filter(mode => mode.weight > 0)
      .map(mode => max(mode.m, mode.n))
      .max(),
  }
}
