// These tests run the real main on a simulated machine.
import file_details
import math { pi }
import server/scenarios { CommandResult, read_file, read_file_bytes, run_command, write_file }
import ./diffraction { Complex, position, samples, spacing }
import ./font
import ./hermite
import ./picture { Area }
import ./reading { Image }

pub fn with_bench(text: Str, scene: fn()) {
  scenarios.run(main, autostart: false, files: [("bench", text)], scene)
}

// The run succeeds, and prints just these tables and warnings.
pub fn expect_tables(text: Str, tables: Str, warnings: Str = "") {
  with_bench(text, () => {
    expect run_command("bench out") == CommandResult { stdout: "{tables}\n", stderr: warnings }
  })
}

// The run prints just this message, and doesn't even make the folder.
pub fn expect_refusal(text: Str, message: Str) {
  with_bench(text, () => {
    expect run_command("bench out")
      == CommandResult { exit_code: 1, stderr: "beam-modes: {message}\n" }
    scenarios.main_host().edit_disk(disk => {
      with Fs, Disk, FileInfo, FileControl = edit disk { expect not io.exists("out") }
    })
  })
}

// The rows of the table with this index, without its two lines of headings.
pub fn table_rows(printed: Str, index: Int) -> List<Str> {
  table_text = printed.split_text("\n\n").get(index) else panic("there are three tables")
  copy table_text.lines()[2..]
}

pub fn number_in(cell: Str) -> F64 { cell.to_float() else panic("it's a number") }

pub fn is_whole_ppm(name: Str) -> Bool {
  read_file_bytes(name) is some(file) and Image.of(file) is not none
}

pub fn saved_image(name: Str) -> Image {
  Image.of(read_file_bytes(name) else panic("it's missing")) else panic("it's not a whole PPM")
}

// The top label of a cross-section's intensity bar, as it's written there.
pub fn top_label(folder: Str, number: Int) -> Text {
  image = saved_image("{folder}/plane-{number}.ppm")
  [_, bar, phase_plot, _] = image.frames() else panic("there are two plots, each with a bar")
  image.text(bar.right() + 6, phase_plot.left - 100, bar.top)
}

pub fn intensity_tops(folder: Str) -> List<F64> {
  [1, 2, 3, 4].map(number => number_in(top_label(folder, number)))
}

// A plain 1 mm beam, whose bench goes on from line 3.
pub const plain_beam = "waist 1 mm\nmode 0 0 weight 1 phase 0 deg"

pub const plain_mode_table = """
          power  phase
              %    deg
  HG0,0  100.00   0.00
  """

pub const focus = """
  waist 0.5 mm
  mode 0 0 weight 2 phase 0 deg
  mode 1 0 weight 1 phase 90 deg
  gap 100 mm
  lens 200 mm
  gap 400 mm
  plane 300 mm
  """

pub const tight_focus = """
  waist 5 mm
  mode 0 0 weight 1 phase 0 deg
  lens 5 mm
  gap 10 mm
  plane 5 mm
  """

// Its planes' peaks are about 4.6, 78, 75 and 26 W/mm².
pub const telephoto = """
  wavelength 1064 nm
  waist 0.37 mm at -90 mm
  mode 0 0 weight 1 phase 0 deg
  mode 1 0 weight 0.2 phase 0 deg
  mode 2 0 weight 0.1 phase 90 deg
  mode 0 2 weight 0.1 phase 90 deg
  gap 250 mm
  lens -100 mm
  gap 180 mm
  lens 150 mm
  gap 700 mm
  plane 0 mm
  plane waist 2
  plane gouy 90 deg
  plane gouy 180 deg
  """

const too_steep = "warning: the beam is too steep for paraxial optics"

const tight_focus_table = """
          power  phase
              %    deg
  HG0,0  100.00   0.00

              z           w          Wx          Wy     R    Gouy   HG0,0
             mm          mm          mm          mm    mm     deg     deg
  input       0           5           5           5  flat    0.00    0.00
  lens 5 mm   0           5           5           5    -5    0.00    0.00
  plane 1     5  0.00020143  0.00020143  0.00020143     5   90.00   90.00
  gap 10 mm  10           5           5           5     5  180.00  180.00

           reached   z          w0          zR  zx          Wx  zy          Wy
                    mm          mm          mm  mm          mm  mm          mm
  waist 0      yes   0           5  1.2411e+05   0           5   0           5
  waist 1      yes   5  0.00020143  0.00020143   5  0.00020143   5  0.00020143
  """

test "a spot that's smaller than the wavelength comes with a warning" with scenarios {
  with_bench(tight_focus, () => {
    expect run_command("bench out") == CommandResult {
      stdout: "{tight_focus_table}\n",
      stderr: "beam-modes: line 3: {too_steep}\n",
    }

    expect is_whole_ppm("out/side.ppm") and is_whole_ppm("out/plane-1.ppm")
  })
}

test "a high order makes the input too steep, and the waist's line is named once" with scenarios {
  text = """
    mode 0 0 weight 1 phase 0 deg
    mode 0 49 weight 0.5 phase 0 deg
    waist 10 um
    gap 5 mm
    lens 1 mm
    gap 2 mm
    """
  table_text = """
            power  phase
                %    deg
    HG0,0   80.00   0.00
    HG0,49  20.00   0.00

                z        w       Wx        Wy        R    Gouy   HG0,0    HG0,49
               mm       mm       mm        mm       mm     deg     deg       deg
    input       0     0.01     0.01  0.045387     flat    0.00    0.00      0.00
    gap 5 mm    5  0.10121  0.10121   0.45936   5.0493   84.33   84.33   4216.48
    lens 1 mm   5  0.10121  0.10121   0.45936   -1.247   84.33   84.33   4216.48
    gap 2 mm    7  0.06125  0.06125     0.278  0.75503  260.60  260.60  13030.17

             reached         z        w0        zR        zx        Wx        zy        Wy
                            mm        mm        mm        mm        mm        mm        mm
    waist 0      yes         0      0.01   0.49646         0      0.01         0  0.045387
    waist 1      yes  6.246207  0.002481  0.030558  6.246207  0.002481  6.246207   0.01126
    """
  expect_tables(text, table_text, warnings: "beam-modes: line 3: {too_steep}\n")
}

// These ranges put the input and the lenses on both sides of the limit. Low orders draw quickly.
type LowOrder = Int where 0 <= it <= 3
type Micrometers = Int where 1 <= it <= 300
type Millimeters = Int where 1 <= it <= 20
type Step = gap(Millimeters) | converge(Millimeters) | diverge(Millimeters)
type Steps = List<Step> where it.size <= 6

// The model follows a complex ray. The size of its slope is the angle at which the beam spreads
// from the waist that it has in that stretch, so the model never has to find a waist.
test "on any bench, the warning names the first line where the beam is too steep, if there's one" (
  waist: Micrometers,
  is_infrared: Bool,
  lit: (LowOrder, LowOrder),
  steps: Steps,
) with scenarios {
  nanometers = if is_infrared { 1550 } else { 405 }
  var lines: List<Text> = [
    "wavelength {nanometers} nm",
    "mode {lit.0} {lit.1} weight 0.01 phase 0 deg",
    "waist {waist} um",
  ]

  var height = Complex { re: F64(waist) * 1e-6, im: 0 }
  var slope = Complex { re: 0, im: F64(nanometers) * 1e-9 / (pi * height.re) }
  steepest_slope = 0.2 / F64(2 * max(lit.0, lit.1) + 1).sqrt()
  var steep_lines: List<Int> = if slope.im > steepest_slope { [lines.size] } else { [] }
  for step in steps {
    match step {
      :gap(millimeters) => {
        lines.push("gap {millimeters} mm")
        height += slope * (F64(millimeters) / 1000)
      }
      :converge(millimeters) | :diverge(millimeters) => {
        focal_length = millimeters * if step is :converge(_) { 1 } else { -1 }
        lines.push("lens {focal_length} mm")
        slope -= height / (F64(focal_length) / 1000)
        if slope.power().sqrt() > steepest_slope { steep_lines.push(lines.size) }
      }
    }
  }

  expected = steep_lines.first().map(line => "beam-modes: line {line}: {too_steep}\n") else ""
  with_bench(lines.join("\n"), () => {
    outcome = run_command("bench out")
    expect outcome.exit_code == 0 and outcome.stderr == expected
  })
}

test "a run that's refused or fails prints its error alone" with scenarios {
  (last_line, exit_code) = each(("plane 11 mm", 1), ("gap 1e6 m", 1), ("plane 0 mm", 2))
  with_bench("{tight_focus}\n{last_line}\nscale 1 W/mm2", () => {
    write_file("out/plane-2.ppm/in-the-way", "")
    write_file("out/plane-3.ppm", "old")
    outcome = run_command("bench out")
    expect outcome.exit_code == exit_code
    expect outcome.stderr.lines().size == 1 and not outcome.stderr.contains("warning")
  })
}

const not_from_this_bench = "beam-modes: warning: not from this bench:"

test "pictures from an earlier bench are named, and kept" with scenarios {
  text = "waist 0.5 mm\nmode 0 0 weight 1 phase 0 deg\ngap 1 m\nplane 500 mm"
  tables = """
                    z        w       Wx       Wy       R   Gouy  HG0,0
                   mm       mm       mm       mm      mm    deg    deg
    input           0      0.5      0.5      0.5    flat   0.00   0.00
    plane 1       500  0.53905  0.53905  0.53905  3580.9  21.94  21.94
    gap 1000 mm  1000   0.6421   0.6421   0.6421  2540.4  38.86  38.86

             reached   z   w0      zR  zx   Wx  zy   Wy
                      mm   mm      mm  mm   mm  mm   mm
    waist 0      yes   0  0.5  1241.1   0  0.5   0  0.5
    """
  others = ["plane-10.ppm", "plane-2.ppm", "plane-02.ppm", "plane-0.ppm", "notes.txt"]
  with_bench(text, () => {
    write_file("out/plane-1.ppm", "old")
    for name in others { write_file("out/{name}", "old") }
    expect run_command("bench out") == CommandResult {
      stdout: "{plain_mode_table}\n\n{tables}\n",
      stderr: "{not_from_this_bench} plane-2.ppm, plane-10.ppm\n",
    }

    expect is_whole_ppm("out/plane-1.ppm")
    for name in others { expect read_file("out/{name}") == "old" }
  })
}

// In order of number. The last two are too large for an Int.
const plane_numbers: List<Text> = [
  "1", "2", "3", "9", "10", "11", "100", "99999999999999999999", "100000000000000000000",
]

// The program gives none of these names to a picture.
const near_misses: List<Text> = [
  "plane-0.ppm",
  "plane-04.ppm",
  "plane-+4.ppm",
  "plane--4.ppm",
  "plane- 4.ppm",
  "plane-4.0.ppm",
  "plane-４.ppm",
  "plane-.ppm",
  "plane-4",
  "plane-4.PPM",
  "plane-4.ppm.bak",
  "Plane-4.ppm",
  "old-plane-4.ppm",
  "older/plane-4.ppm",
]

type Leftover = nothing | file | folder
type PlaneCount = Int where 0 <= it <= 3

test "whatever is in the folder, just the planes that this bench lacks are named, and all is kept" (
  planes: PlaneCount,
  leftovers: [Leftover; 9],
  is_steep: Bool,
) with scenarios {
  var kept = copy near_misses, named = List<Text>()
  for index in planes..plane_numbers.size {
    if leftovers[index] is :nothing { continue }
    name = "plane-{plane_numbers[index]}.ppm"
    named.push(name)
    kept.push(if leftovers[index] is :folder { "{name}/inside" } else { name })
  }

  var warnings: Text = if is_steep { "beam-modes: line 1: {too_steep}\n" } else { "" }
  if not named.is_empty() { warnings.add("{not_from_this_bench} {named.join(", ")}\n") }

  waist = if is_steep { "1 um" } else { "1 mm" }
  with_bench("waist {waist}\nmode 0 0 weight 1 phase 0 deg\n{"plane 0 m\n".repeat(planes)}", () => {
    for name in kept { write_file("out/{name}", "old") }
    outcome = run_command("bench out")
    expect outcome.exit_code == 0 and outcome.stderr == warnings
    for name in kept { expect read_file("out/{name}") == "old" }
  })
}

fn forbid_listing(folder: Path) {
  scenarios.main_host().edit_disk(disk => {
    with Fs, Disk, FileInfo, FileControl = edit disk { file_details.chmod(folder, 0xc0) }
  })
}

test "a folder that can't be listed leaves out only the warning of old pictures" with scenarios {
  with_bench(tight_focus, () => {
    write_file("out/plane-2.ppm", "old")
    forbid_listing("out")
    expect run_command("bench out") == CommandResult {
      stdout: "{tight_focus_table}\n",
      stderr: "beam-modes: line 3: {too_steep}\n",
    }
  })
}

test "a bench with no planes may have a scale" with scenarios {
  text = """
    waist 0.5 mm
    mode 0 0 weight 1 phase 0 deg
    gap 100 mm
    lens 200 mm
    gap 300 mm
    scale 1e30 W/mm2
    """
  expect_tables(text, """
            power  phase
                %    deg
    HG0,0  100.00   0.00

                   z        w       Wx       Wy        R    Gouy   HG0,0
                  mm       mm       mm       mm       mm     deg     deg
    input          0      0.5      0.5      0.5     flat    0.00    0.00
    gap 100 mm   100  0.50162  0.50162  0.50162    15504    4.61    4.61
    lens 200 mm  100  0.50162  0.50162  0.50162  -202.61    4.61    4.61
    gap 300 mm   400  0.26952  0.26952  0.26952   112.58  158.06  158.06

             reached           z       w0      zR          zx       Wx          zy       Wy
                              mm       mm      mm          mm       mm          mm       mm
    waist 0      yes           0      0.5  1241.1           0      0.5           0      0.5
    waist 1      yes  297.420099  0.08031   32.02  297.420099  0.08031  297.420099  0.08031
    """)
}

test "two planes on one scale can be compared by their colors" with scenarios {
  text = """
    waist 0.5 mm
    mode 0 0 weight 1 phase 0 deg
    scale 4 W/mm2
    gap 1500 mm
    plane 0 mm
    plane gouy 45 deg
    """
  tables = """
            power  phase
                %    deg
    HG0,0  100.00   0.00

                          z        w       Wx       Wy       R   Gouy  HG0,0
                         mm       mm       mm       mm      mm    deg    deg
    input                 0      0.5      0.5      0.5    flat   0.00   0.00
    plane 1               0      0.5      0.5      0.5    flat   0.00   0.00
    plane 2      1241.14754  0.70711  0.70711  0.70711  2482.3  45.00  45.00
    gap 1500 mm        1500  0.78432  0.78432  0.78432    2527  50.39  50.39

             reached   z   w0      zR  zx   Wx  zy   Wy
                      mm   mm      mm  mm   mm  mm   mm
    waist 0      yes   0  0.5  1241.1   0  0.5   0  0.5
    """
  with_bench(text, () => {
    expect run_command("bench out") == CommandResult { stdout: "{tables}\n" }
    for (number, center) in [(1, 2.546), (2, 1.273)] {
      image = saved_image("out/plane-{number}.ppm")
      [plot, bar_frame, _, _] = image.frames() else panic("there are two plots, each with a bar")
      (across, up, bar) = (image.bottom_axis(plot), image.left_axis(plot), image.bar(bar_frame))
      expect bar.ticks.map(tick => tick.value) == [4, 3, 2, 1, 0]
      expect bar.value(image.get(across.pixel(0), up.pixel(0))).is_near(center, 0.01)

      // Each is still zoomed to its own beam, so the edge of the plot is as many radii out.
      radius = (2 / (pi * center)).sqrt()
      expect (across.value(plot.right()) / radius).is_near(hermite.reach(0) / 2.0.sqrt(), 0.02)
    }
  })
}

test "typed and found planes of a mix all end at the scale" with scenarios {
  tables = """
           power  phase
               %    deg
    HG0,0  94.34   0.00
    HG1,0   3.77   0.00
    HG2,0   0.94  90.00
    HG0,2   0.94  90.00

                           z         w        Wx        Wy        R    Gouy   HG0,0   HG1,0   HG2,0   HG0,2
                          mm        mm        mm        mm       mm     deg     deg     deg     deg     deg
    input                  0   0.37906   0.37349   0.38615   1905.4    0.00    0.00    0.00    0.00    0.00
    plane 1                0   0.37906   0.37349   0.38615   1905.4    0.00    0.00    0.00    0.00    0.00
    gap 250 mm           250   0.48349   0.43202   0.43757   820.56   27.52   27.52   55.03   82.55   82.55
    lens -100 mm         250   0.48349   0.43202   0.43757   89.137   27.52   27.52   55.03   82.55   82.55
    gap 180 mm           430    1.4653    1.3004    1.3074   268.15   32.45   32.45   64.91   97.36   97.36
    lens 150 mm          430    1.4653    1.3004    1.3074  -340.43   32.45   32.45   64.91   97.36   97.36
    plane 3       759.188253  0.090171  0.095016  0.091856  -42.643   90.00   90.00  180.00  270.00  270.00
    plane 2       769.451022  0.078574  0.089164  0.088405     flat  119.38  119.38  238.76  358.14  358.14
    plane 4       801.830986   0.16017   0.15781   0.16316   42.643  180.00  180.00  360.00  540.00  540.00
    gap 700 mm          1130    1.5561    1.3932    1.4131   361.47  206.48  206.48  412.97  619.45  619.45

             reached           z        w0      zR          zx        Wx          zy        Wy
                              mm        mm      mm          mm        mm          mm        mm
    waist 0       no         -90      0.37  404.21   12.355787   0.37332   15.641961    0.3859
    waist 1       no  162.325302  0.061926  11.323  162.037925  0.070489  160.997204  0.069986
    waist 2      yes  769.451022  0.078574  18.229  767.882024   0.08896  766.334829  0.087575
    """
  with_bench("scale 1e2 W/mm²  # the same for every run\n{telephoto}", () => {
    expect run_command("bench out") == CommandResult { stdout: "{tables}\n" }
    expect intensity_tops("out") == [100, 100, 100, 100]
  })
}

const too_bright = "warning: brighter than the scale, up to"

test "only the planes that are over the scale keep their own tops, and they're named"
    with scenarios {
  with_bench("{telephoto}\nscale 50 W/mm2", () => {
    outcome = run_command("bench out")
    expect outcome.exit_code == 0
    expect outcome.stderr
      == "beam-modes: line 16: {too_bright} 77.73 W/mm2: plane-2.ppm, plane-3.ppm\n"
    expect intensity_tops("out") == [50, 77.73, 75.47, 50]
  })
}

fn is_inside(area: Area, x: Int, y: Int) -> Bool {
  area.left <= x < area.right() and area.top <= y < area.bottom()
}

// The warning that's due for these top labels, which is empty if none is over the scale.
fn warning_due(line: Int, scale: Str, labels: [Text]) -> Text {
  var names = List<Text>()
  for index, label in labels {
    if number_in(label) > number_in(scale) { names.push("plane-{index + 1}.ppm") }
  }

  if names.is_empty() { return "" }
  highest = labels.max_by(label => number_in(label)) else panic("one is over the scale")
  "beam-modes: line {line}: {too_bright} {highest} W/mm2: {names.join(", ")}\n"
}

// The scales have a bar's longest labels, and are at the ends of the range or between the peaks.
test "a scale changes nothing but the intensity plots' colors, their bars' labels and its warning"
    with scenarios {
  (text, planes) = each((Text(telephoto), 4), (Text("{tight_focus}\nplane 0 mm"), 2))
  scale = each("1e-30", "0.031234", "30", "1.2345e8", "9.8765e29", "1e30")
  with_bench(text, () => {
    write_file("other", "{text}\nscale {scale} W/mm2")
    outcome = run_command("bench plain")
    peaks = List.filled_by(planes, index => top_label("plain", index + 1))
    stderr = outcome.stderr + warning_due(text.lines().size + 1, scale, peaks)
    expect outcome.exit_code == 0
      and run_command("other scaled") == CommandResult { ..outcome, stderr }
    expect read_file_bytes("scaled/side.ppm") == read_file_bytes("plain/side.ppm")

    for name in ["plane-1.ppm", "plane-2.ppm"] {
      (plain, scaled) = (saved_image("plain/{name}"), saved_image("scaled/{name}"))
      [plot, bar, _, _] = plain.frames() else panic("there are two plots, each with a bar")
      labels = Area {
        left: bar.right() + 10,
        top: bar.top - 7,
        width: font.width("9.877e+29"),
        height: bar.height + 14,
      }

      expect scaled.frames() == plain.frames()
      for y in 0..plain.height {
        for x in 0..plain.width {
          if is_inside(plot, x, y) or is_inside(labels, x, y) { continue }
          expect scaled.get(x, y) == plain.get(x, y)
        }
      }
    }
  })
}

test "the top label of the brightest plane is a scale that every plane fits" with scenarios {
  with_bench(telephoto, () => {
    expect run_command("bench plain").exit_code == 0
    top = intensity_tops("plain").max_by(top => top) else panic("there are planes")
    write_file("other", "{telephoto}\nscale {top} W/mm2")
    expect run_command("other scaled").exit_code == 0
    expect intensity_tops("scaled") == [top, top, top, top]
  })
}

test "a scale that's too low comes with a warning, whose value can be typed in" with scenarios {
  text = """
    waist 0.5 mm
    mode 0 0 weight 1 phase 0 deg
    scale 2 W/mm2
    gap 100 mm
    lens 100 mm
    gap 200 mm
    plane 0 mm
    plane waist 1
    """
  tables = """
            power  phase
                %    deg
    HG0,0  100.00   0.00

                   z         w        Wx        Wy        R    Gouy   HG0,0
                  mm        mm        mm        mm       mm     deg     deg
    input          0       0.5       0.5       0.5     flat    0.00    0.00
    plane 1        0       0.5       0.5       0.5     flat    0.00    0.00
    gap 100 mm   100   0.50162   0.50162   0.50162    15504    4.61    4.61
    lens 100 mm  100   0.50162   0.50162   0.50162  -100.65    4.61    4.61
    plane 2      200  0.040285  0.040285  0.040285     flat   90.00   90.00
    gap 200 mm   300   0.50162   0.50162   0.50162   100.65  175.39  175.39

             reached    z        w0      zR   zx        Wx   zy        Wy
                       mm        mm      mm   mm        mm   mm        mm
    waist 0      yes    0       0.5  1241.1    0       0.5    0       0.5
    waist 1      yes  200  0.040285  8.0571  200  0.040285  200  0.040285
    """
  expect_tables(
    text,
    tables,
    warnings: "beam-modes: line 3: {too_bright} 392.3 W/mm2: plane-1.ppm, plane-2.ppm\n",
  )

  expect_tables(text.replace("scale 2", "scale 392.3"), tables)
}

test "the brighter planes are named in order of number, and not of place" with scenarios {
  text = """
    waist 0.5 mm
    mode 0 0 weight 1 phase 0 deg
    gap 2 m
    plane 2 m
    plane 100 mm
    plane 1 m
    plane 0 mm
    scale 2 W/mm²
    """
  tables = """
            power  phase
                %    deg
    HG0,0  100.00   0.00

                    z        w       Wx       Wy       R   Gouy  HG0,0
                   mm       mm       mm       mm      mm    deg    deg
    input           0      0.5      0.5      0.5    flat   0.00   0.00
    plane 4         0      0.5      0.5      0.5    flat   0.00   0.00
    plane 2       100  0.50162  0.50162  0.50162   15504   4.61   4.61
    plane 3      1000   0.6421   0.6421   0.6421  2540.4  38.86  38.86
    gap 2000 mm  2000  0.94824  0.94824  0.94824  2770.2  58.18  58.18
    plane 1      2000  0.94824  0.94824  0.94824  2770.2  58.18  58.18

             reached   z   w0      zR  zx   Wx  zy   Wy
                      mm   mm      mm  mm   mm  mm   mm
    waist 0      yes   0  0.5  1241.1   0  0.5   0  0.5
    """
  expect_tables(
    text,
    tables,
    warnings: "beam-modes: line 8: {too_bright} 2.547 W/mm2: plane-2.ppm, plane-4.ppm\n",
  )
}

test "a plane is judged by its peak, and not by its label" with scenarios {
  // The peak is 2.54648, and a bar that ends at either scale has the label 2.547.
  (scale, stderr) = each(
    ("2.5464", Text("beam-modes: line 1: {too_bright} 2.547 W/mm2: plane-1.ppm\n")),
    ("2.5465", Text("")),
  )
  with_bench("scale {scale} W/mm2\nwaist 0.5 mm\nmode 0 0 weight 1 phase 0 deg\nplane 0 m", () => {
    outcome = run_command("bench out")
    expect outcome.exit_code == 0 and outcome.stderr == stderr
  })
}

test "the warning of brightness comes last, even if the folder can't be listed" with scenarios {
  is_listed = each(true, false)
  with_bench("{tight_focus}\nscale 1 W/mm2", () => {
    write_file("out/plane-2.ppm", "old")
    if not is_listed { forbid_listing("out") }
    old_pictures: Text = if is_listed { "{not_from_this_bench} plane-2.ppm\n" } else { "" }
    expect run_command("bench out") == CommandResult {
      stdout: "{tight_focus_table}\n",
      stderr: "beam-modes: line 3: {too_steep}\n{old_pictures}"
        + "beam-modes: line 6: {too_bright} 1.57e+07 W/mm2: plane-1.ppm\n",
    }
  })
}

type Decade = Int where -3 <= it <= 1
type Rayleighs = Int where 0 <= it <= 9
type Places = List<Rayleighs> where it.size <= 3
type Percent = Int where 1 <= it <= 120

// The waist is from a micrometer to a centimeter, so that some of the labels have exponents. The
// planes are about that many Rayleigh ranges from it, and the scale is a share of the peak there.
test "on any bench, a plot is named as brighter or ends at the scale, and the value fits them all" (
  decade: Decade,
  places: Places,
  percent: Percent,
) with scenarios {
  planes = places.map(place => "plane {30 * place}e{2 * decade} m\n").join("")
  text = "waist 1e{decade} mm\nwavelength 100 nm\nmode 0 0 weight 1 phase 0 deg\ngap 300e{2 * decade} m\n{planes}"
  scale = "{64 * percent}e{-4 - 2 * decade}"
  with_bench("scale {scale} W/mm2\n{text}", () => {
    outcome = run_command("bench out")
    labels = List.filled_by(places.size, index => top_label("out", index + 1))
    expect outcome.exit_code == 0 and outcome.stderr == warning_due(1, scale, labels)
    expect labels.all(label => number_in(label) >= number_in(scale))

    (_, some(advice)) = outcome.stderr.cut_text("up to ") else return
    write_file("other", "scale {advice.cut(':').0}\n{text}")
    expect run_command("other again") == CommandResult { stdout: outcome.stdout }
  })
}
