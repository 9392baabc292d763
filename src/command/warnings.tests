// The three warnings, each in the order that it's printed, and then all of them together.
import file_details
import server/scenarios { CommandResult, read_file, run_command, write_file }
import ../main {
  expect_tables, intensity_tops, is_whole_ppm, number_in, plain_mode_table, telephoto, tight_focus,
  top_label, with_bench,
}
import ../rays { Ray, Step }

const too_steep = "warning: the beam is too steep for paraxial optics"
const not_from_this_bench = "beam-modes: warning: not from this bench:"
const too_bright = "warning: brighter than the scale, up to"

const tight_focus_table = """
          power  phase
              %    deg
  HG0,0  100.00   0.00

              z           w          Wx          Wy     R    Gouy   HG0,0
             mm          mm          mm          mm    mm     deg     deg
  input       0           5           5           5  flat    0.00    0.00
  lens 5 mm   0           5           5           5    -5    0.00    0.00
  plane 1     5  0.00020143  0.00020143  0.00020143     5   90.00   90.00
  gap 10 mm  10           5           5           5     5  180.00  180.00

           reached   z          w0          zR  zx          Wx  zy          Wy
                    mm          mm          mm  mm          mm  mm          mm
  waist 0      yes   0           5  1.2411e+05   0           5   0           5
  waist 1      yes   5  0.00020143  0.00020143   5  0.00020143   5  0.00020143
  """

// The warning that's due for these top labels, which is empty if none is over the scale.
pub fn warning_due(line: Int, scale: Str, labels: [Text]) -> Text {
  var names = List<Text>()
  for index, label in labels {
    if number_in(label) > number_in(scale) { names.push("plane-{index + 1}.ppm") }
  }

  if names.is_empty() { return "" }
  highest = labels.max_by(label => number_in(label)) else panic("one is over the scale")
  "beam-modes: line {line}: {too_bright} {highest} W/mm2: {names.join(", ")}\n"
}

fn forbid_listing(folder: Path) {
  scenarios.main_host().edit_disk(disk => {
    with Fs, Disk, FileInfo, FileControl = edit disk { file_details.chmod(folder, 0xc0) }
  })
}

// A beam that's too steep

test "a spot that's smaller than the wavelength comes with a warning" with scenarios {
  with_bench(tight_focus, () => {
    expect run_command("bench out") == CommandResult {
      stdout: "{tight_focus_table}\n",
      stderr: "beam-modes: line 3: {too_steep}\n",
    }

    expect is_whole_ppm("out/side.ppm") and is_whole_ppm("out/plane-1.ppm")
  })
}

test "a high order makes the input too steep, and the waist's line is named once" with scenarios {
  text = """
    mode 0 0 weight 1 phase 0 deg
    mode 0 49 weight 0.5 phase 0 deg
    waist 10 um
    gap 5 mm
    lens 1 mm
    gap 2 mm
    """
  table_text = """
            power  phase
                %    deg
    HG0,0   80.00   0.00
    HG0,49  20.00   0.00

                z        w       Wx        Wy        R    Gouy   HG0,0    HG0,49
               mm       mm       mm        mm       mm     deg     deg       deg
    input       0     0.01     0.01  0.045387     flat    0.00    0.00      0.00
    gap 5 mm    5  0.10121  0.10121   0.45936   5.0493   84.33   84.33   4216.48
    lens 1 mm   5  0.10121  0.10121   0.45936   -1.247   84.33   84.33   4216.48
    gap 2 mm    7  0.06125  0.06125     0.278  0.75503  260.60  260.60  13030.17

             reached         z        w0        zR        zx        Wx        zy        Wy
                            mm        mm        mm        mm        mm        mm        mm
    waist 0      yes         0      0.01   0.49646         0      0.01         0  0.045387
    waist 1      yes  6.246207  0.002481  0.030558  6.246207  0.002481  6.246207   0.01126
    """
  expect_tables(text, table_text, warnings: "beam-modes: line 3: {too_steep}\n")
}

test "a mode that's too faint to widen the pattern still makes the beam too steep" with scenarios {
  text = """
    waist 10 um
    mode 0 0 weight 1e300 phase 0 deg
    mode 49 0 weight 1e-300 phase 0 deg
    gap 1 mm
    plane 1 mm
    """
  tables = """
             power  phase
                 %    deg
    HG0,0   100.00   0.00
    HG49,0    0.00   0.00

               z         w        Wx        Wy       R   Gouy  HG0,0   HG49,0
              mm        mm        mm        mm      mm    deg    deg      deg
    input      0      0.01      0.01      0.01    flat   0.00   0.00     0.00
    gap 1 mm   1  0.022488  0.022488  0.022488  1.2465  63.60  63.60  3179.87
    plane 1    1  0.022488  0.022488  0.022488  1.2465  63.60  63.60  3179.87

             reached   z    w0       zR  zx    Wx  zy    Wy
                      mm    mm       mm  mm    mm  mm    mm
    waist 0      yes   0  0.01  0.49646   0  0.01   0  0.01
    """
  expect_tables(text, tables, warnings: "beam-modes: line 1: {too_steep}\n")
}

// These ranges put the input and the lenses on both sides of the limit. Low orders draw quickly.
type LowOrder = Int where 0 <= it <= 3
type Micrometers = Int where 1 <= it <= 300
type Millimeters = Int where 1 <= it <= 20
type Steps = List<Step<Millimeters>> where it.size <= 6

test "on any bench, the warning names the first line where the beam is too steep, if there's one" (
  waist: Micrometers,
  is_infrared: Bool,
  lit: (LowOrder, LowOrder),
  steps: Steps,
) with scenarios {
  nanometers = if is_infrared { 1550 } else { 405 }
  var lines: List<Text> = [
    "wavelength {nanometers} nm",
    "mode {lit.0} {lit.1} weight 0.01 phase 0 deg",
    "waist {waist} um",
  ]

  var ray = Ray(F64(nanometers) * 1e-9, F64(waist) * 1e-6)
  limit = 0.2 / F64(2 * max(lit.0, lit.1) + 1).sqrt()
  var steep_lines: List<Int> = if ray.divergence() > limit { [lines.size] } else { [] }
  for step in steps {
    match step {
      :gap(millimeters) => {
        lines.push("gap {millimeters} mm")
        ray.travel(F64(millimeters) / 1000)
      }
      :converge(millimeters) | :diverge(millimeters) => {
        focal_length = millimeters * if step is :converge(_) { 1 } else { -1 }
        lines.push("lens {focal_length} mm")
        ray.bend(F64(focal_length) / 1000)
        if ray.divergence() > limit { steep_lines.push(lines.size) }
      }
    }
  }

  expected = steep_lines.first().map(line => "beam-modes: line {line}: {too_steep}\n") else ""
  with_bench(lines.join("\n"), () => {
    outcome = run_command("bench out")
    expect outcome.exit_code == 0 and outcome.stderr == expected
  })
}

// Pictures from an earlier bench

test "pictures from an earlier bench are named, and kept" with scenarios {
  text = "waist 0.5 mm\nmode 0 0 weight 1 phase 0 deg\ngap 1 m\nplane 500 mm"
  tables = """
                    z        w       Wx       Wy       R   Gouy  HG0,0
                   mm       mm       mm       mm      mm    deg    deg
    input           0      0.5      0.5      0.5    flat   0.00   0.00
    plane 1       500  0.53905  0.53905  0.53905  3580.9  21.94  21.94
    gap 1000 mm  1000   0.6421   0.6421   0.6421  2540.4  38.86  38.86

             reached   z   w0      zR  zx   Wx  zy   Wy
                      mm   mm      mm  mm   mm  mm   mm
    waist 0      yes   0  0.5  1241.1   0  0.5   0  0.5
    """
  others = ["plane-10.ppm", "plane-2.ppm", "plane-02.ppm", "plane-0.ppm", "notes.txt"]
  with_bench(text, () => {
    write_file("out/plane-1.ppm", "old")
    for name in others { write_file("out/{name}", "old") }
    expect run_command("bench out") == CommandResult {
      stdout: "{plain_mode_table}\n\n{tables}\n",
      stderr: "{not_from_this_bench} plane-2.ppm, plane-10.ppm\n",
    }

    expect is_whole_ppm("out/plane-1.ppm")
    for name in others { expect read_file("out/{name}") == "old" }
  })
}

// In order of number. The last two are too large for an Int.
const plane_numbers: List<Text> = [
  "1", "2", "3", "9", "10", "11", "100", "99999999999999999999", "100000000000000000000",
]

// The program gives none of these names to a picture.
const near_misses: List<Text> = [
  "plane-0.ppm",
  "plane-04.ppm",
  "plane-+4.ppm",
  "plane--4.ppm",
  "plane- 4.ppm",
  "plane-4.0.ppm",
  "plane-４.ppm",
  "plane-.ppm",
  "plane-4",
  "plane-4.PPM",
  "plane-4.ppm.bak",
  "Plane-4.ppm",
  "old-plane-4.ppm",
  "older/plane-4.ppm",
]

type Leftover = nothing | file | folder
type PlaneCount = Int where 0 <= it <= 3

test "whatever is in the folder, just the planes that this bench lacks are named, and all is kept" (
  planes: PlaneCount,
  leftovers: [Leftover; 9],
  is_steep: Bool,
) with scenarios {
  var kept = copy near_misses, named = List<Text>()
  for index in planes..plane_numbers.size {
    if leftovers[index] is :nothing { continue }
    name = "plane-{plane_numbers[index]}.ppm"
    named.push(name)
    kept.push(if leftovers[index] is :folder { "{name}/inside" } else { name })
  }

  var warnings: Text = if is_steep { "beam-modes: line 1: {too_steep}\n" } else { "" }
  if not named.is_empty() { warnings.add("{not_from_this_bench} {named.join(", ")}\n") }

  waist = if is_steep { "1 um" } else { "1 mm" }
  with_bench("waist {waist}\nmode 0 0 weight 1 phase 0 deg\n{"plane 0 m\n".repeat(planes)}", () => {
    for name in kept { write_file("out/{name}", "old") }
    outcome = run_command("bench out")
    expect outcome.exit_code == 0 and outcome.stderr == warnings
    for name in kept { expect read_file("out/{name}") == "old" }
  })
}

// Planes that are brighter than the scale

test "a scale that's too low comes with a warning, whose value can be typed in" with scenarios {
  text = """
    waist 0.5 mm
    mode 0 0 weight 1 phase 0 deg
    scale 2 W/mm2
    gap 100 mm
    lens 100 mm
    gap 200 mm
    plane 0 mm
    plane waist 1
    """
  tables = """
            power  phase
                %    deg
    HG0,0  100.00   0.00

                   z         w        Wx        Wy        R    Gouy   HG0,0
                  mm        mm        mm        mm       mm     deg     deg
    input          0       0.5       0.5       0.5     flat    0.00    0.00
    plane 1        0       0.5       0.5       0.5     flat    0.00    0.00
    gap 100 mm   100   0.50162   0.50162   0.50162    15504    4.61    4.61
    lens 100 mm  100   0.50162   0.50162   0.50162  -100.65    4.61    4.61
    plane 2      200  0.040285  0.040285  0.040285     flat   90.00   90.00
    gap 200 mm   300   0.50162   0.50162   0.50162   100.65  175.39  175.39

             reached    z        w0      zR   zx        Wx   zy        Wy
                       mm        mm      mm   mm        mm   mm        mm
    waist 0      yes    0       0.5  1241.1    0       0.5    0       0.5
    waist 1      yes  200  0.040285  8.0571  200  0.040285  200  0.040285
    """
  expect_tables(
    text,
    tables,
    warnings: "beam-modes: line 3: {too_bright} 392.3 W/mm2: plane-1.ppm, plane-2.ppm\n",
  )

  expect_tables(text.replace("scale 2", "scale 392.3"), tables)
}

test "only the planes that are over the scale keep their own tops, and they're named"
    with scenarios {
  with_bench("{telephoto}\nscale 50 W/mm2", () => {
    outcome = run_command("bench out")
    expect outcome.exit_code == 0
    expect outcome.stderr
      == "beam-modes: line 16: {too_bright} 77.73 W/mm2: plane-2.ppm, plane-3.ppm\n"
    expect intensity_tops("out") == [50, 77.73, 75.47, 50]
  })
}

test "the brighter planes are named in order of number, and not of place" with scenarios {
  text = """
    waist 0.5 mm
    mode 0 0 weight 1 phase 0 deg
    gap 2 m
    plane 2 m
    plane 100 mm
    plane 1 m
    plane 0 mm
    scale 2 W/mm²
    """
  tables = """
            power  phase
                %    deg
    HG0,0  100.00   0.00

                    z        w       Wx       Wy       R   Gouy  HG0,0
                   mm       mm       mm       mm      mm    deg    deg
    input           0      0.5      0.5      0.5    flat   0.00   0.00
    plane 4         0      0.5      0.5      0.5    flat   0.00   0.00
    plane 2       100  0.50162  0.50162  0.50162   15504   4.61   4.61
    plane 3      1000   0.6421   0.6421   0.6421  2540.4  38.86  38.86
    gap 2000 mm  2000  0.94824  0.94824  0.94824  2770.2  58.18  58.18
    plane 1      2000  0.94824  0.94824  0.94824  2770.2  58.18  58.18

             reached   z   w0      zR  zx   Wx  zy   Wy
                      mm   mm      mm  mm   mm  mm   mm
    waist 0      yes   0  0.5  1241.1   0  0.5   0  0.5
    """
  expect_tables(
    text,
    tables,
    warnings: "beam-modes: line 8: {too_bright} 2.547 W/mm2: plane-2.ppm, plane-4.ppm\n",
  )
}

test "a plane is judged by its peak, and not by its label" with scenarios {
  // The peak is 2.54648, and a bar that ends at either scale has the label 2.547.
  (scale, stderr) = each(
    ("2.5464", Text("beam-modes: line 1: {too_bright} 2.547 W/mm2: plane-1.ppm\n")),
    ("2.5465", Text("")),
  )
  with_bench("scale {scale} W/mm2\nwaist 0.5 mm\nmode 0 0 weight 1 phase 0 deg\nplane 0 m", () => {
    outcome = run_command("bench out")
    expect outcome.exit_code == 0 and outcome.stderr == stderr
  })
}

type Decade = Int where -3 <= it <= 1
type Rayleighs = Int where 0 <= it <= 9
type Places = List<Rayleighs> where it.size <= 3
type Percent = Int where 1 <= it <= 120

// The waist is from a micrometer to a centimeter, so that some of the labels have exponents. The
// planes are about that many Rayleigh ranges from it, and the scale is a share of the peak there.
test "on any bench, a plot is named as brighter or ends at the scale, and the value fits them all" (
  decade: Decade,
  places: Places,
  percent: Percent,
) with scenarios {
  planes = places.map(place => "plane {30 * place}e{2 * decade} m\n").join("")
  text = "waist 1e{decade} mm\nwavelength 100 nm\nmode 0 0 weight 1 phase 0 deg\ngap 300e{2 * decade} m\n{planes}"
  scale = "{64 * percent}e{-4 - 2 * decade}"
  with_bench("scale {scale} W/mm2\n{text}", () => {
    outcome = run_command("bench out")
    labels = List.filled_by(places.size, index => top_label("out", index + 1))
    expect outcome.exit_code == 0 and outcome.stderr == warning_due(1, scale, labels)
    expect labels.all(label => number_in(label) >= number_in(scale))

    (_, some(advice)) = outcome.stderr.cut_text("up to ") else return
    write_file("other", "scale {advice.cut(':').0}\n{text}")
    expect run_command("other again") == CommandResult { stdout: outcome.stdout }
  })
}

// All of the warnings together

test "all three warnings come in their order, and the old picture is kept" with scenarios {
  text = """
    waist 5 mm
    mode 0 0 weight 1 phase 0 deg
    lens 10 mm
    gap 20 mm
    plane waist 1
    scale 1 W/mm2
    """
  tables = """
            power  phase
                %    deg
    HG0,0  100.00   0.00

                 z           w          Wx          Wy     R    Gouy   HG0,0
                mm          mm          mm          mm    mm     deg     deg
    input        0           5           5           5  flat    0.00    0.00
    lens 10 mm   0           5           5           5   -10    0.00    0.00
    plane 1     10  0.00040285  0.00040285  0.00040285  flat   90.00   90.00
    gap 20 mm   20           5           5           5    10  179.99  179.99

             reached   z          w0          zR  zx          Wx  zy          Wy
                      mm          mm          mm  mm          mm  mm          mm
    waist 0      yes   0           5  1.2411e+05   0           5   0           5
    waist 1      yes  10  0.00040285  0.00080571  10  0.00040285  10  0.00040285
    """
  with_bench(text, () => {
    write_file("out/plane-2.ppm", "old")
    expect run_command("bench out") == CommandResult {
      stdout: "{tables}\n",
      stderr: "beam-modes: line 3: {too_steep}\n{not_from_this_bench} plane-2.ppm\n"
        + "beam-modes: line 6: {too_bright} 3.923e+06 W/mm2: plane-1.ppm\n",
    }

    expect read_file("out/plane-2.ppm") == "old"
  })
}

test "the warning of brightness comes last, even if the folder can't be listed" with scenarios {
  is_listed = each(true, false)
  with_bench("{tight_focus}\nscale 1 W/mm2", () => {
    write_file("out/plane-2.ppm", "old")
    if not is_listed { forbid_listing("out") }
    old_pictures: Text = if is_listed { "{not_from_this_bench} plane-2.ppm\n" } else { "" }
    expect run_command("bench out") == CommandResult {
      stdout: "{tight_focus_table}\n",
      stderr: "beam-modes: line 3: {too_steep}\n{old_pictures}"
        + "beam-modes: line 6: {too_bright} 1.57e+07 W/mm2: plane-1.ppm\n",
    }
  })
}

test "a folder that can't be listed leaves out only the warning of old pictures" with scenarios {
  with_bench(tight_focus, () => {
    write_file("out/plane-2.ppm", "old")
    forbid_listing("out")
    expect run_command("bench out") == CommandResult {
      stdout: "{tight_focus_table}\n",
      stderr: "beam-modes: line 3: {too_steep}\n",
    }
  })
}

test "a run that's refused or fails prints its error alone" with scenarios {
  (last_line, exit_code) = each(("plane 11 mm", 1), ("gap 1e6 m", 1), ("plane 0 mm", 2))
  with_bench("{tight_focus}\n{last_line}\nscale 1 W/mm2", () => {
    write_file("out/plane-2.ppm/in-the-way", "")
    write_file("out/plane-3.ppm", "old")
    outcome = run_command("bench out")
    expect outcome.exit_code == exit_code
    expect outcome.stderr.lines().size == 1 and not outcome.stderr.contains("warning")
  })
}
