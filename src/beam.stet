// The fundamental Gaussian beam, which sets the size and the phase of every mode. Lengths are in
// meters and angles in radians.
import math { pi }

// The complex beam parameter is q = past_waist + i * rayleigh_range.
pub data Beam { wavelength: F64, past_waist: F64, rayleigh_range: F64, gouy: F64 }

pub fn Beam.at_waist(wavelength: F64, waist: F64) -> Beam {
  Beam { wavelength, past_waist: 0, rayleigh_range: pi * waist * waist / wavelength, gouy: 0 }
}

pub fn Beam.after_gap(self, gap: F64) -> Beam {
  past_waist = @past_waist + gap

  // This is atan(z2 / zR) - atan(z1 / zR), in a form that stays accurate far from the waist.
  gained = (gap * @rayleigh_range).atan2(@rayleigh_range.powi(2) + @past_waist * past_waist)
  Beam { ..self, past_waist, gouy: @gouy + gained }
}

// The gap that would bring the Gouy phase up to this. It's infinite if no gap would.
pub fn Beam.gap_to_gouy(self, gouy: F64) -> F64 {
  gained = gouy - @gouy
  if gained >= pi { return F64.infinity() }
  to_spare = @rayleigh_range * gained.cos() - @past_waist * gained.sin()
  if to_spare <= 0 { return F64.infinity() }
  (@rayleigh_range.powi(2) + @past_waist.powi(2)) * gained.sin() / to_spare
}

// 1/q becomes 1/q - 1/f.
pub fn Beam.after_lens(self, focal_length: F64) -> Beam {
  // A lens moves the waist, but the Gouy phase carries on from where it was.
  claim identical(result.gouy, @gouy)

  to_focus = focal_length - @past_waist
  factor = focal_length / (to_focus.powi(2) + @rayleigh_range.powi(2))
  Beam {
    ..self,
    past_waist: factor * (@past_waist * to_focus - @rayleigh_range.powi(2)),
    rayleigh_range: factor * focal_length * @rayleigh_range,
  }
}

// Where the fundamental mode's intensity falls to 1/e^2 of its peak.
pub fn Beam.radius(self) -> F64 { @past_waist.hypot(@rayleigh_range) * @divergence() }

// The same beam at its waist, whether that's ahead or behind.
pub fn Beam.moved_to_waist(self) -> Beam {
  Beam { ..self, past_waist: 0, gouy: @gouy - @past_waist.atan2(@rayleigh_range) }
}

// The angle at which the fundamental mode spreads, far from its waist w0: wavelength / (pi w0).
pub fn Beam.divergence(self) -> F64 { (@wavelength / (pi * @rayleigh_range)).sqrt() }

// Positive where the beam is spreading, and none where the wavefront is flat.
pub fn Beam.wavefront_radius(self) -> F64? {
  // Rounding leaves a beam that's been relayed to a waist a hair to one side of it.
  if @past_waist.abs() <= @rayleigh_range * 1e-9 { return none }
  @past_waist + @rayleigh_range.powi(2) / @past_waist
}
