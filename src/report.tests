import math { tau }
import ./bench as bench_file
import ./benches { Extreme }
import ./diffraction
import ./finding
import ./layout { Plane }
import ./stretch as stretches

test "any bench that can be traced has a row for each stretch, and every size is above 0" (
  extreme: Extreme,
) {
  (bench, trace) = extreme.traced(bench_file.parse(diffraction.mix_text)) else return
  along = stretches.along(bench, trace)
  printed = waist_table(Pattern(bench.mix, trace.input), along)
  expect printed.lines().size == 2 + extreme.pairs.size + 1
  for row in printed.lines()[2..] {
    [_, _, _, _, w0, range, _, wx, _, wy] = row.words().list() else panic("a row has ten words")
    expect [w0, range, wx, wy].all(cell => cell.to_float() is some(size) and size > 0)
  }

  // However the phases crowd together, one that the beam has had is found.
  for stretch in along {
    plane = Plane { line: 1, target: :gouy((stretch.beam.gouy + stretch.end_gouy) / 2) }
    expect finding.sites([plane], along).size == 1
  }
}

type Turns = Int where -3 <= it <= 3
type Digits = Int where -999 <= it <= 999

// Each phase is some whole turns and an offset, which goes down to far less than the last digit.
test "an input phase shows from 0.00 to 359.99, as the nearest such angle to the one that's given" (
  turns: Turns,
  digits: Digits,
) {
  (unit, turn) = each(("deg", 360.0), ("rad", tau))
  for places in 0..=20 {
    given = F64(turns) * turn + F64.from_decimal(digits, -places)
    mix = bench_file.parse("waist 1 mm\nmode 0 0 weight 1 phase {given} {unit}").mix
    [_, _, cell] = mode_table(mix).lines()[2].words().list() else panic("a row has three words")
    shown = cell.to_float() else panic("it's a number")
    expect not cell.starts_with("-") and shown <= 359.99

    error = (shown - given / turn * 360 + 180).floor_mod(360) - 180
    expect error.abs() < 0.005 + 1e-9

    // The mode itself starts with the phase that's given, and not the one that's shown.
    expect mix.modes[0].phase.sin().is_near((given / turn * tau).sin(), 1e-12)
  }
}
