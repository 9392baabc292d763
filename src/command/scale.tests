// The `scale` line: what it does to the intensity plots, and that it does nothing else.
import math { pi }
import server/scenarios { CommandResult, read_file_bytes, run_command, write_file }
import ../font
import ../hermite
import ../main {
  expect_tables, intensity_tops, saved_image, telephoto, tight_focus, top_label, with_bench,
}
import ../picture { Area }
import ../reading { Plot }
import ./warnings { warning_due }

fn is_inside(area: Area, x: Int, y: Int) -> Bool {
  area.left <= x < area.right() and area.top <= y < area.bottom()
}

test "two planes on one scale can be compared by their colors" with scenarios {
  text = """
    waist 0.5 mm
    mode 0 0 weight 1 phase 0 deg
    scale 4 W/mm2
    gap 1500 mm
    plane 0 mm
    plane gouy 45 deg
    """
  tables = """
            power  phase
                %    deg
    HG0,0  100.00   0.00

                          z        w       Wx       Wy       R   Gouy  HG0,0
                         mm       mm       mm       mm      mm    deg    deg
    input                 0      0.5      0.5      0.5    flat   0.00   0.00
    plane 1               0      0.5      0.5      0.5    flat   0.00   0.00
    plane 2      1241.14754  0.70711  0.70711  0.70711  2482.3  45.00  45.00
    gap 1500 mm        1500  0.78432  0.78432  0.78432    2527  50.39  50.39

             reached   z   w0      zR  zx   Wx  zy   Wy
                      mm   mm      mm  mm   mm  mm   mm
    waist 0      yes   0  0.5  1241.1   0  0.5   0  0.5
    """
  with_bench(text, () => {
    expect run_command("bench out") == CommandResult { stdout: "{tables}\n" }
    for (number, center) in [(1, 2.546), (2, 1.273)] {
      image = saved_image("out/plane-{number}.ppm")
      Plot { area, across, up, bar } = image.cross_section().intensity
      expect bar.ticks.map(tick => tick.value) == [4, 3, 2, 1, 0]
      expect bar.value(image.get(across.pixel(0), up.pixel(0))).is_near(center, 0.01)

      // Each is still zoomed to its own beam, so the edge of the plot is as many radii out.
      radius = (2 / (pi * center)).sqrt()
      expect (across.value(area.right()) / radius).is_near(hermite.reach(0) / 2.0.sqrt(), 0.02)
    }
  })
}

test "typed and found planes of a mix all end at the scale" with scenarios {
  tables = """
           power  phase
               %    deg
    HG0,0  94.34   0.00
    HG1,0   3.77   0.00
    HG2,0   0.94  90.00
    HG0,2   0.94  90.00

                           z         w        Wx        Wy        R    Gouy   HG0,0   HG1,0   HG2,0   HG0,2
                          mm        mm        mm        mm       mm     deg     deg     deg     deg     deg
    input                  0   0.37906   0.37349   0.38615   1905.4    0.00    0.00    0.00    0.00    0.00
    plane 1                0   0.37906   0.37349   0.38615   1905.4    0.00    0.00    0.00    0.00    0.00
    gap 250 mm           250   0.48349   0.43202   0.43757   820.56   27.52   27.52   55.03   82.55   82.55
    lens -100 mm         250   0.48349   0.43202   0.43757   89.137   27.52   27.52   55.03   82.55   82.55
    gap 180 mm           430    1.4653    1.3004    1.3074   268.15   32.45   32.45   64.91   97.36   97.36
    lens 150 mm          430    1.4653    1.3004    1.3074  -340.43   32.45   32.45   64.91   97.36   97.36
    plane 3       759.188253  0.090171  0.095016  0.091856  -42.643   90.00   90.00  180.00  270.00  270.00
    plane 2       769.451022  0.078574  0.089164  0.088405     flat  119.38  119.38  238.76  358.14  358.14
    plane 4       801.830986   0.16017   0.15781   0.16316   42.643  180.00  180.00  360.00  540.00  540.00
    gap 700 mm          1130    1.5561    1.3932    1.4131   361.47  206.48  206.48  412.97  619.45  619.45

             reached           z        w0      zR          zx        Wx          zy        Wy
                              mm        mm      mm          mm        mm          mm        mm
    waist 0       no         -90      0.37  404.21   12.355787   0.37332   15.641961    0.3859
    waist 1       no  162.325302  0.061926  11.323  162.037925  0.070489  160.997204  0.069986
    waist 2      yes  769.451022  0.078574  18.229  767.882024   0.08896  766.334829  0.087575
    """
  with_bench("scale 1e2 W/mm²  # the same for every run\n{telephoto}", () => {
    expect run_command("bench out") == CommandResult { stdout: "{tables}\n" }
    expect intensity_tops("out") == [100, 100, 100, 100]
  })
}

test "the top label of the brightest plane is a scale that every plane fits" with scenarios {
  with_bench(telephoto, () => {
    expect run_command("bench plain").exit_code == 0
    top = intensity_tops("plain").max_by(top => top) else panic("there are planes")
    write_file("other", "{telephoto}\nscale {top} W/mm2")
    expect run_command("other scaled").exit_code == 0
    expect intensity_tops("scaled") == [top, top, top, top]
  })
}

test "a bench with no planes may have a scale" with scenarios {
  text = """
    waist 0.5 mm
    mode 0 0 weight 1 phase 0 deg
    gap 100 mm
    lens 200 mm
    gap 300 mm
    scale 1e30 W/mm2
    """
  expect_tables(text, """
            power  phase
                %    deg
    HG0,0  100.00   0.00

                   z        w       Wx       Wy        R    Gouy   HG0,0
                  mm       mm       mm       mm       mm     deg     deg
    input          0      0.5      0.5      0.5     flat    0.00    0.00
    gap 100 mm   100  0.50162  0.50162  0.50162    15504    4.61    4.61
    lens 200 mm  100  0.50162  0.50162  0.50162  -202.61    4.61    4.61
    gap 300 mm   400  0.26952  0.26952  0.26952   112.58  158.06  158.06

             reached           z       w0      zR          zx       Wx          zy       Wy
                              mm       mm      mm          mm       mm          mm       mm
    waist 0      yes           0      0.5  1241.1           0      0.5           0      0.5
    waist 1      yes  297.420099  0.08031   32.02  297.420099  0.08031  297.420099  0.08031
    """)
}

// The scales have a bar's longest labels, and are at the ends of the range or between the peaks.
test "a scale changes nothing but the intensity plots' colors, their bars' labels and its warning"
    with scenarios {
  (text, planes) = each((Text(telephoto), 4), (Text("{tight_focus}\nplane 0 mm"), 2))
  scale = each("1e-30", "0.031234", "30", "1.2345e8", "9.8765e29", "1e30")
  with_bench(text, () => {
    write_file("other", "{text}\nscale {scale} W/mm2")
    outcome = run_command("bench plain")
    peaks = List.filled_by(planes, index => top_label("plain", index + 1))
    stderr = outcome.stderr + warning_due(text.lines().size + 1, scale, peaks)
    expect outcome.exit_code == 0
      and run_command("other scaled") == CommandResult { ..outcome, stderr }
    expect read_file_bytes("scaled/side.ppm") == read_file_bytes("plain/side.ppm")

    for name in ["plane-1.ppm", "plane-2.ppm"] {
      (plain, scaled) = (saved_image("plain/{name}"), saved_image("scaled/{name}"))
      Plot { area, bar, .. } = plain.cross_section().intensity
      labels = Area {
        left: bar.frame.right() + 10,
        top: bar.frame.top - 7,
        width: font.width("9.877e+29"),
        height: bar.frame.height + 14,
      }

      expect scaled.frames() == plain.frames()
      for y in 0..plain.height {
        for x in 0..plain.width {
          if is_inside(area, x, y) or is_inside(labels, x, y) { continue }
          expect scaled.get(x, y) == plain.get(x, y)
        }
      }
    }
  })
}
