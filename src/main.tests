// These tests run the real main on a simulated machine.
import math { pi }
import server/scenarios { CommandResult, read_file, read_file_bytes, run_command, write_file }
import ./command/warnings { warning_due }
import ./font
import ./hermite
import ./picture { Area }
import ./reading { Image }

pub fn with_bench(text: Str, scene: fn()) {
  scenarios.run(main, autostart: false, files: [("bench", text)], scene)
}

// The run succeeds, and prints just these tables and warnings.
pub fn expect_tables(text: Str, tables: Str, warnings: Str = "") {
  with_bench(text, () => {
    expect run_command("bench out") == CommandResult { stdout: "{tables}\n", stderr: warnings }
  })
}

// The run prints just this message, and doesn't even make the folder.
pub fn expect_refusal(text: Str, message: Str) {
  with_bench(text, () => {
    expect run_command("bench out")
      == CommandResult { exit_code: 1, stderr: "beam-modes: {message}\n" }
    scenarios.main_host().edit_disk(disk => {
      with Fs, Disk, FileInfo, FileControl = edit disk { expect not io.exists("out") }
    })
  })
}

// The rows of the table with this index, without its two lines of headings.
pub fn table_rows(printed: Str, index: Int) -> List<Str> {
  table_text = printed.split_text("\n\n").get(index) else panic("there are three tables")
  copy table_text.lines()[2..]
}

pub fn number_in(cell: Str) -> F64 { cell.to_float() else panic("it's a number") }

pub fn is_whole_ppm(name: Str) -> Bool {
  read_file_bytes(name) is some(file) and Image.of(file) is not none
}

pub fn saved_image(name: Str) -> Image {
  Image.of(read_file_bytes(name) else panic("it's missing")) else panic("it's not a whole PPM")
}

// The top label of a cross-section's intensity bar, as it's written there.
pub fn top_label(folder: Str, number: Int) -> Text {
  image = saved_image("{folder}/plane-{number}.ppm")
  [_, bar, phase_plot, _] = image.frames() else panic("there are two plots, each with a bar")
  image.text(bar.right() + 6, phase_plot.left - 100, bar.top)
}

pub fn intensity_tops(folder: Str) -> List<F64> {
  [1, 2, 3, 4].map(number => number_in(top_label(folder, number)))
}

// A plain 1 mm beam, whose bench goes on from line 3.
pub const plain_beam = "waist 1 mm\nmode 0 0 weight 1 phase 0 deg"

pub const plain_mode_table = """
          power  phase
              %    deg
  HG0,0  100.00   0.00
  """

pub const focus = """
  waist 0.5 mm
  mode 0 0 weight 2 phase 0 deg
  mode 1 0 weight 1 phase 90 deg
  gap 100 mm
  lens 200 mm
  gap 400 mm
  plane 300 mm
  """

pub const tight_focus = """
  waist 5 mm
  mode 0 0 weight 1 phase 0 deg
  lens 5 mm
  gap 10 mm
  plane 5 mm
  """

// Its planes' peaks are about 4.6, 78, 75 and 26 W/mm².
pub const telephoto = """
  wavelength 1064 nm
  waist 0.37 mm at -90 mm
  mode 0 0 weight 1 phase 0 deg
  mode 1 0 weight 0.2 phase 0 deg
  mode 2 0 weight 0.1 phase 90 deg
  mode 0 2 weight 0.1 phase 90 deg
  gap 250 mm
  lens -100 mm
  gap 180 mm
  lens 150 mm
  gap 700 mm
  plane 0 mm
  plane waist 2
  plane gouy 90 deg
  plane gouy 180 deg
  """

test "a bench with no planes may have a scale" with scenarios {
  text = """
    waist 0.5 mm
    mode 0 0 weight 1 phase 0 deg
    gap 100 mm
    lens 200 mm
    gap 300 mm
    scale 1e30 W/mm2
    """
  expect_tables(text, """
            power  phase
                %    deg
    HG0,0  100.00   0.00

                   z        w       Wx       Wy        R    Gouy   HG0,0
                  mm       mm       mm       mm       mm     deg     deg
    input          0      0.5      0.5      0.5     flat    0.00    0.00
    gap 100 mm   100  0.50162  0.50162  0.50162    15504    4.61    4.61
    lens 200 mm  100  0.50162  0.50162  0.50162  -202.61    4.61    4.61
    gap 300 mm   400  0.26952  0.26952  0.26952   112.58  158.06  158.06

             reached           z       w0      zR          zx       Wx          zy       Wy
                              mm       mm      mm          mm       mm          mm       mm
    waist 0      yes           0      0.5  1241.1           0      0.5           0      0.5
    waist 1      yes  297.420099  0.08031   32.02  297.420099  0.08031  297.420099  0.08031
    """)
}

test "two planes on one scale can be compared by their colors" with scenarios {
  text = """
    waist 0.5 mm
    mode 0 0 weight 1 phase 0 deg
    scale 4 W/mm2
    gap 1500 mm
    plane 0 mm
    plane gouy 45 deg
    """
  tables = """
            power  phase
                %    deg
    HG0,0  100.00   0.00

                          z        w       Wx       Wy       R   Gouy  HG0,0
                         mm       mm       mm       mm      mm    deg    deg
    input                 0      0.5      0.5      0.5    flat   0.00   0.00
    plane 1               0      0.5      0.5      0.5    flat   0.00   0.00
    plane 2      1241.14754  0.70711  0.70711  0.70711  2482.3  45.00  45.00
    gap 1500 mm        1500  0.78432  0.78432  0.78432    2527  50.39  50.39

             reached   z   w0      zR  zx   Wx  zy   Wy
                      mm   mm      mm  mm   mm  mm   mm
    waist 0      yes   0  0.5  1241.1   0  0.5   0  0.5
    """
  with_bench(text, () => {
    expect run_command("bench out") == CommandResult { stdout: "{tables}\n" }
    for (number, center) in [(1, 2.546), (2, 1.273)] {
      image = saved_image("out/plane-{number}.ppm")
      [plot, bar_frame, _, _] = image.frames() else panic("there are two plots, each with a bar")
      (across, up, bar) = (image.bottom_axis(plot), image.left_axis(plot), image.bar(bar_frame))
      expect bar.ticks.map(tick => tick.value) == [4, 3, 2, 1, 0]
      expect bar.value(image.get(across.pixel(0), up.pixel(0))).is_near(center, 0.01)

      // Each is still zoomed to its own beam, so the edge of the plot is as many radii out.
      radius = (2 / (pi * center)).sqrt()
      expect (across.value(plot.right()) / radius).is_near(hermite.reach(0) / 2.0.sqrt(), 0.02)
    }
  })
}

test "typed and found planes of a mix all end at the scale" with scenarios {
  tables = """
           power  phase
               %    deg
    HG0,0  94.34   0.00
    HG1,0   3.77   0.00
    HG2,0   0.94  90.00
    HG0,2   0.94  90.00

                           z         w        Wx        Wy        R    Gouy   HG0,0   HG1,0   HG2,0   HG0,2
                          mm        mm        mm        mm       mm     deg     deg     deg     deg     deg
    input                  0   0.37906   0.37349   0.38615   1905.4    0.00    0.00    0.00    0.00    0.00
    plane 1                0   0.37906   0.37349   0.38615   1905.4    0.00    0.00    0.00    0.00    0.00
    gap 250 mm           250   0.48349   0.43202   0.43757   820.56   27.52   27.52   55.03   82.55   82.55
    lens -100 mm         250   0.48349   0.43202   0.43757   89.137   27.52   27.52   55.03   82.55   82.55
    gap 180 mm           430    1.4653    1.3004    1.3074   268.15   32.45   32.45   64.91   97.36   97.36
    lens 150 mm          430    1.4653    1.3004    1.3074  -340.43   32.45   32.45   64.91   97.36   97.36
    plane 3       759.188253  0.090171  0.095016  0.091856  -42.643   90.00   90.00  180.00  270.00  270.00
    plane 2       769.451022  0.078574  0.089164  0.088405     flat  119.38  119.38  238.76  358.14  358.14
    plane 4       801.830986   0.16017   0.15781   0.16316   42.643  180.00  180.00  360.00  540.00  540.00
    gap 700 mm          1130    1.5561    1.3932    1.4131   361.47  206.48  206.48  412.97  619.45  619.45

             reached           z        w0      zR          zx        Wx          zy        Wy
                              mm        mm      mm          mm        mm          mm        mm
    waist 0       no         -90      0.37  404.21   12.355787   0.37332   15.641961    0.3859
    waist 1       no  162.325302  0.061926  11.323  162.037925  0.070489  160.997204  0.069986
    waist 2      yes  769.451022  0.078574  18.229  767.882024   0.08896  766.334829  0.087575
    """
  with_bench("scale 1e2 W/mm²  # the same for every run\n{telephoto}", () => {
    expect run_command("bench out") == CommandResult { stdout: "{tables}\n" }
    expect intensity_tops("out") == [100, 100, 100, 100]
  })
}

fn is_inside(area: Area, x: Int, y: Int) -> Bool {
  area.left <= x < area.right() and area.top <= y < area.bottom()
}

// The scales have a bar's longest labels, and are at the ends of the range or between the peaks.
test "a scale changes nothing but the intensity plots' colors, their bars' labels and its warning"
    with scenarios {
  (text, planes) = each((Text(telephoto), 4), (Text("{tight_focus}\nplane 0 mm"), 2))
  scale = each("1e-30", "0.031234", "30", "1.2345e8", "9.8765e29", "1e30")
  with_bench(text, () => {
    write_file("other", "{text}\nscale {scale} W/mm2")
    outcome = run_command("bench plain")
    peaks = List.filled_by(planes, index => top_label("plain", index + 1))
    stderr = outcome.stderr + warning_due(text.lines().size + 1, scale, peaks)
    expect outcome.exit_code == 0
      and run_command("other scaled") == CommandResult { ..outcome, stderr }
    expect read_file_bytes("scaled/side.ppm") == read_file_bytes("plain/side.ppm")

    for name in ["plane-1.ppm", "plane-2.ppm"] {
      (plain, scaled) = (saved_image("plain/{name}"), saved_image("scaled/{name}"))
      [plot, bar, _, _] = plain.frames() else panic("there are two plots, each with a bar")
      labels = Area {
        left: bar.right() + 10,
        top: bar.top - 7,
        width: font.width("9.877e+29"),
        height: bar.height + 14,
      }

      expect scaled.frames() == plain.frames()
      for y in 0..plain.height {
        for x in 0..plain.width {
          if is_inside(plot, x, y) or is_inside(labels, x, y) { continue }
          expect scaled.get(x, y) == plain.get(x, y)
        }
      }
    }
  })
}

test "the top label of the brightest plane is a scale that every plane fits" with scenarios {
  with_bench(telephoto, () => {
    expect run_command("bench plain").exit_code == 0
    top = intensity_tops("plain").max_by(top => top) else panic("there are planes")
    write_file("other", "{telephoto}\nscale {top} W/mm2")
    expect run_command("other scaled").exit_code == 0
    expect intensity_tops("scaled") == [top, top, top, top]
  })
}
