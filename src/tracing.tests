import ./bench as bench_file
import ./benches { Extreme, gaussian }
import ./length { PositiveLength }
import ./rays { Ray, Step }

fn bench_of(elements: Str) -> Bench { gaussian("waist 1 mm\n{elements}") }

fn trace_of(elements: Str) -> Trace { Trace(bench_of(elements)) }

test "the beam inside a gap is the one that a shorter gap would give" {
  whole = trace_of("gap 10 cm\nlens 20 cm\ngap 50 cm")
  expect whole.beam_at(0) == whole.input
  expect whole.beam_at(0.04) == trace_of("gap 4 cm").stops[0].beam
  expect whole.beam_at(0.35) == trace_of("gap 10 cm\nlens 20 cm\ngap 25 cm").stops[2].beam
  expect whole.beam_at(0.6) == whole.stops[2].beam
}

test "the beam at a stack of lenses has been through them all" {
  stack = trace_of("gap 10 cm\nlens 20 cm\ngap 0 m\nlens 20 cm\ngap 50 cm")
  expect stack.beam_at(0.1).wavefront_radius() is some(radius) and radius.is_near(-0.1, 1e-4)
}

test "a beam that runs away is refused where it does" {
  // Each pair widens the beam about a thousandfold, so the third takes 1 mm past 1,000 km.
  runaway = "lens -1 mm\ngap 1 m\n".repeat(200)
  expect trace_of(runaway) fails Refusal { line: 7, problem: :beam_too_wide }
}

test "a beam that arrives too wide is refused by the waist's line" {
  text = "mode 0 0 weight 1 phase 0 deg\nwaist 1 nm at {each("10000", "-10000")} m\ngap 10000 m"
  expect Trace(bench_file.parse(text)) fails Refusal { line: 2, problem: :beam_too_wide }
}

test "the widest waist isn't too wide" (wavelength: PositiveLength) {
  expect Trace(Bench { ..gaussian("waist {longest} m"), wavelength }).stops.is_empty()
}

test "on any bench the numbers stay finite, and the Gouy phase never goes back" (extreme: Extreme) {
  (_, trace) = extreme.traced(bench_of("")) else return
  var gouy = 0.0
  for stop in trace.stops {
    expect stop.beam.radius() > 0 and stop.beam.radius().is_finite()
    expect stop.beam.gouy >= gouy and stop.beam.gouy.is_finite()
    gouy = stop.beam.gouy
  }
}

// Whole centimeters, so that lenses often focus on each other and on planes.
type Centimeters = Int where 0 <= it <= 60
type Steps = List<Step<Centimeters>> where it.size <= 8

test "at every centimeter of any bench, the beam is the one that ray optics gives" (steps: Steps) {
  (nanometers, waist) = each((405.0, 2e-3), (1064.0, 3e-4), (10600.0, 5e-5))
  waist_at = each(0.0, 0.25, -0.1)
  var text = "wavelength {nanometers} nm\nwaist {waist} m at {waist_at} m\n"
  text.add("mode 0 0 weight 1 phase 0 deg\n")

  // The ray at each centimeter, after any lenses that stand there.
  var rays: List<Ray> = [Ray(nanometers * 1e-9, waist, waist_at)]
  for step in steps {
    match step {
      :gap(centimeters) => {
        text.add("gap {centimeters} cm\n")
        for _ in 0..centimeters {
          rays.push(rays[rays.size - 1])
          rays[rays.size - 1].travel(0.01)
        }
      }
      :converge(centimeters) | :diverge(centimeters) => {
        focal_length = (centimeters + 1) * if step is :converge(_) { 1 } else { -1 }
        text.add("lens {focal_length} cm\n")
        rays[rays.size - 1].bend(F64(focal_length) / 100)
      }
    }
  }

  trace = Trace(bench_file.parse(text))
  for centimeters, ray in rays {
    beam = trace.beam_at(length.read("{centimeters}", "cm"))
    expect beam.radius().is_near(ray.radius(), 1e-6 * ray.radius())
    expect beam.gouy.is_near(ray.gouy, 1e-6)

    shown = beam.wavefront_radius().map(radius => 1 / radius) else 0
    expect shown.is_near(ray.curvature(), 1e-6 * ray.divergence() / ray.radius())
  }
}

test "a plane at a lens is after it, even if a script wrote the gaps with all of their digits" {
  bench = bench_of("gap 33.33333333333333 mm\ngap 66.66666666666667 mm\nlens 100 mm\nplane 100 mm")
  :place(at) = bench.layout.planes[0].target else panic("its place was typed")
  beam = Trace(bench).beam_at(at)
  expect beam.wavefront_radius() is some(radius) and radius.is_near(-0.1, 1e-4)
}
