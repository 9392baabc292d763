// A slow model of a bench, which knows nothing of beam parameters or Gouy phases. It samples the
// input field, and carries it across each gap by the Huygens-Fresnel integral.
import math { pi }
import ./bench { Bench }
import ./length { Meters }

pub data Complex { re: F64, im: F64 }

pub Complex is vector

fn Complex.times(self, other: Complex) -> Complex {
  Complex { re: @re * other.re - @im * other.im, im: @re * other.im + @im * other.re }
}

fn turn(angle: F64) -> Complex { Complex { re: angle.cos(), im: angle.sin() } }

pub fn Complex.power(self) -> F64 { @re * @re + @im * @im }

// The same grid serves for x and y. It covers 2 mm on each side of the axis.
pub const samples = 401
pub const spacing = 1e-5

pub fn position(index: Int) -> F64 { F64(index - samples / 2) * spacing }

// The textbook's Hermite-Gaussian of order 0 to 3 at the bench's start, with a power of 1. It has
// no phase there but that of its wavefront.
fn input_profile(order: Int, bench: Bench) -> List<Complex> {
  (waist, wavelength, z) = (F64(bench.waist.radius), F64(bench.wavelength), -F64(bench.waist.at))
  rayleigh_range = pi * waist * waist / wavelength
  radius = waist * (z / rayleigh_range).hypot(1)
  curvature = z / (z * z + rayleigh_range.powi(2))
  profile = List.filled_by(samples, index => {
    u = 2.0.sqrt() * position(index) / radius
    polynomial = [1, 2 * u, 4 * u * u - 2, 8 * u * u * u - 12 * u][order]
    turn(-pi * position(index).powi(2) * curvature / wavelength) * polynomial * (-u * u / 2).exp()
  })

  norm = profile.sum(value => value.power() * spacing).sqrt()
  profile.map(value => value / norm)
}

fn across_gap(profile: [Complex], wavelength: F64, gap: F64) -> List<Complex> {
  kernel = List.filled_by(samples, apart => {
    turn(pi / 4 - pi * (F64(apart) * spacing).powi(2) / (wavelength * gap))
      * (spacing / (wavelength * gap).sqrt())
  })

  List.filled_by(samples, to => {
    var total = Complex { re: 0, im: 0 }
    for source, value in profile { total += value * kernel[(to - source).abs()] }
    total
  })
}

fn through_lens(profile: [Complex], wavelength: F64, focal_length: F64) -> List<Complex> {
  List.filled_by(samples, index => {
    profile[index] * turn(pi * position(index).powi(2) / (wavelength * focal_length))
  })
}

// The grid is only fine enough for gaps of about 100 mm or more, so `at` can't be just past a lens.
fn profile_at(bench: Bench, order: Int, at: Meters) -> List<Complex> {
  var profile = input_profile(order, bench), left = at
  for element in bench.layout.elements {
    if left < 0 { break }
    match element.part {
      :gap(gap) => {
        if left > 0 {
          profile = across_gap(profile, F64(bench.wavelength), F64(min(gap, left)))
        }

        left -= gap
      }
      :lens(focal_length) =>
        profile = through_lens(profile, F64(bench.wavelength), F64(focal_length))
    }
  }

  profile
}

pub fn output_field(bench: Bench) -> List<List<Complex>> { field_at(bench, bench.layout.length) }

// The field at this distance along the bench, by y and then x. Its power is per square meter.
pub fn field_at(bench: Bench, at: Meters) -> List<List<Complex>> {
  profiles = List.filled_by(4, order => profile_at(bench, order, at))
  var field = List.filled(samples, List.filled(samples, Complex { re: 0, im: 0 }))
  for mode in bench.mix.modes {
    for y, edit row in field {
      factor = turn(mode.phase) * profiles[mode.n][y] * mode.weight
      for x, edit value in row { value += factor * profiles[mode.m][x] }
    }
  }

  field
}

// The field's power at each x, added up over y, and at each y, added up over x.
pub fn projections(field: [List<Complex>]) -> (List<F64>, List<F64>) {
  by_x = List.filled_by(samples, column => field.sum(row => row[column].power()))
  (by_x, field.map(row => row.sum(value => value.power())))
}

// Twice the standard deviation of the positions, weighted by the power at each.
pub fn half_width(powers: [F64]) -> F64 {
  var mean = 0.0, mean_square = 0.0
  total = powers.sum()
  for index, power in powers {
    mean += position(index) * power / total
    mean_square += position(index).powi(2) * power / total
  }

  2 * (mean_square - mean * mean).sqrt()
}

// The field with a spherical wavefront of this radius taken out.
pub fn flattened(value: Complex, x: F64, y: F64, wavelength: F64, radius: F64) -> Complex {
  value * turn(pi * (x * x + y * y) / (wavelength * radius))
}

// A lopsided mix, whose beam stays well inside the grid on each of these benches.
pub const mix_text = """
  waist 0.25 mm
  mode 0 0 weight 1 phase 0 deg
  mode 1 0 weight 0.8 phase 40 deg
  mode 0 1 weight 0.5 phase 200 deg
  mode 2 1 weight 0.6 phase -75 deg
  mode 2 0 weight 0.3 phase 10 deg
  mode 0 3 weight 0.4 phase 120 deg
  """

pub const layouts: List<Text> = [
  "gap 300 mm",
  "gap 100 mm\nlens 150 mm\ngap 150 mm",
  "lens -400 mm\ngap 120 mm\nlens 100 mm\ngap 250 mm",
  "gap 100 mm\nlens 100 mm\ngap 200 mm\nlens 100 mm\ngap 220 mm\nlens 120 mm\ngap 170 mm",
]
