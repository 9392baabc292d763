// A model of a beam as one complex ray, which knows nothing of beam parameters. Lengths are in
// meters.
import math { pi }
import ./diffraction { Complex }

// An element of a generated bench. Each test chooses the range and the unit of its lengths.
pub type Step<Amount> = gap(Amount) | converge(Amount) | diverge(Amount)

// The size of its height is the beam's radius, and the height turns as far as the Gouy phase does.
pub type Ray { height: Complex, slope: Complex, pub readonly gouy: F64 }

// The ray at the start of a bench, for a beam that would have its waist at `waist_at`.
pub fn Ray.new(wavelength: F64, waist: F64, waist_at: F64 = 0) -> Ray {
  slope = Complex { re: 0, im: wavelength / (pi * waist) }
  Ray { height: Complex { re: waist, im: 0 } - slope * waist_at, slope, gouy: 0 }
}

fn dot(first: Complex, second: Complex) -> F64 { first.re * second.re + first.im * second.im }

pub fn Ray.travel(edit self, gap: F64) {
  before = @height
  @height += @slope * gap

  // A straight line turns less than half a turn about the origin.
  @gouy += (before.re * @height.im - before.im * @height.re).atan2(dot(before, @height))
}

pub fn Ray.bend(edit self, focal_length: F64) { @slope -= @height / focal_length }

pub fn Ray.radius(self) -> F64 { @height.power().sqrt() }

// The angle at which the beam spreads from the waist that it has in this stretch. The model never
// has to find that waist.
pub fn Ray.divergence(self) -> F64 { @slope.power().sqrt() }

// One over the wavefront's radius.
pub fn Ray.curvature(self) -> F64 { dot(@slope, @height) / @height.power() }
