// The saved pictures, read back as a person would read them, and compared with diffraction.
import crc
import server/scenarios { CommandResult, read_file_bytes, run_command, write_file }
import ../bench as bench_file
import ../diffraction { Complex, position, samples, spacing }
import ../length { Meters }
import ../main { focus, is_whole_ppm, saved_image, telephoto, with_bench }
import ../reading { Image, Plot }

// The planes are out of order. One is where a lens stands, and one is at each end of the bench.
const relay = """
  wavelength 780 nm
  gap 150 mm
  lens 150 mm
  gap 300 mm
  lens 200 mm
  gap 170 mm
  plane 330 mm
  plane 0 mm
  plane 620 mm
  plane 150 mm
  """

const relay_planes: List<Meters> = [0.33, 0, 0.62, 0.15]

// What the command shows of one plane, beside what diffraction gives there.
type Snapshot {
  number: Int,
  at: Meters,
  row: List<Text>,
  section: Image,
  side: Image,
  field: List<List<Complex>>,
}

// Runs the command on a lopsided mix.
fn relay_snapshots() -> List<Snapshot> {
  text = "{diffraction.mix_text}\n{relay}"
  var snapshots = List<Snapshot>()
  with_bench(text, () => {
    printed = run_command("bench out").stdout
    for index, at in relay_planes {
      name = "plane {index + 1} "
      line = printed.lines().first_where(line => line.starts_with(name)) else panic("it has no row")
      snapshots.push(Snapshot {
        number: index + 1,
        at,
        row: line.trim_prefix(name).words().map(word => Text(word)),
        section: saved_image("out/plane-{index + 1}.ppm"),
        side: saved_image("out/side.ppm"),
        field: diffraction.field_at(bench_file.parse(text), at),
      })
    }
  })

  snapshots
}

// Each point of the model's grid that's tried, in millimeters, with the field there per millimeter.
fn Snapshot.points(self) -> List<(F64, F64, Complex)> {
  var points = List<(F64, F64, Complex)>()
  for row in 0..samples by 5 {
    for column in 0..samples by 5 {
      points.push((position(column) * 1000, position(row) * 1000, @field[row][column] / 1000))
    }
  }

  points
}

fn Snapshot.peak(self) -> F64 {
  peak = @field.join([]).max_by(value => value.power()) else panic("there are samples")
  peak.power() / 1e6
}

test "there's a side view, and a picture of each plane, numbered in the file's order"
    with scenarios {
  with_bench("{focus}\nplane 0 mm", () => {
    expect run_command("bench out").exit_code == 0
    expect is_whole_ppm("out/side.ppm")
    expect is_whole_ppm("out/plane-1.ppm") and is_whole_ppm("out/plane-2.ppm")

    write_file("other", "plane 400 mm\n{focus.replace("plane 300", "plane 0")}")
    expect run_command("other again").exit_code == 0
    expect read_file_bytes("out/plane-2.ppm") == read_file_bytes("again/plane-2.ppm")
    expect read_file_bytes("out/plane-1.ppm") != read_file_bytes("again/plane-1.ppm")
  })
}

test "the smallest and largest lengths are drawn, with their labels" with scenarios {
  elements = each(
    "waist 0.001 nm\nwavelength 0.001 nm\ngap 0.001 nm\nplane 0.001 nm",
    "waist 999999 m\nwavelength 0.001 nm\nlens 0.001 nm\ngap 0.001 nm\nplane 0.001 nm",
    "waist 1000 m\nlens -999999.123456789 m\ngap 1e6 m\nplane 999999.123456789 m",
  )
  with_bench("mode 3 0 weight 1e308 phase -1e308 deg\n{elements}", () => {
    expect run_command("bench out").exit_code == 0
    expect is_whole_ppm("out/side.ppm") and is_whole_ppm("out/plane-1.ppm")
  })
}

test "each saved cross-section reads as the intensity that diffraction gives there" with scenarios {
  for snapshot in relay_snapshots() {
    image = snapshot.section
    [z, w, _, _, _, gouy, ..] = snapshot.row else panic("the row is short")
    expect z == length.in_millimeters(snapshot.at)
    expect image.title() == "plane {snapshot.number}, z = {z} mm, w = {w} mm, Gouy phase {gouy} deg"

    Plot { area, across, up, bar } = image.cross_section().intensity
    peak = snapshot.peak()
    expect bar.top().is_near(peak, peak / 200)

    // A point may be half a pixel from the middle of its pixel. What's off the plot has to be dark.
    for (x, y, field) in snapshot.points() {
      (column, row) = (across.pixel(x), up.pixel(y))
      is_shown = area.left <= column < area.right() and area.top <= row < area.bottom()
      seen = if is_shown { bar.value(image.get(column, row)) } else { 0 }
      expect seen.is_near(field.power(), peak / 40)
    }
  }
}

test "each saved cross-section reads as the phase that diffraction gives there" with scenarios {
  for snapshot in relay_snapshots() {
    image = snapshot.section
    Plot { across, up, bar, .. } = image.cross_section().phase
    expect bar.ticks.map(tick => tick.value) == [180, 90, 0, -90, -180]

    // The plot leaves out the curvature that the table states.
    radius = match snapshot.row[4] {
      "flat" => F64.infinity()
      else => snapshot.row[4].to_float() else panic("R is a number")
    }

    peak = snapshot.peak()
    for (x, y, field) in snapshot.points() {
      if field.power() < peak / 10 { continue }
      flat = diffraction.flattened(field, x, y, 780e-6, radius)
      (degrees, level) = bar.dimmed_value(image.get(across.pixel(x), up.pixel(y)))
      error = (degrees - flat.im.atan2(flat.re).to_degrees() + 180).floor_mod(360) - 180
      expect error.abs() < 3
      expect level.is_near(field.power() / peak, 0.025)
    }
  }
}

test "the saved side view reads as diffraction's light, added up along x and along y"
    with scenarios {
  for snapshot in relay_snapshots() {
    image = snapshot.side
    [from_side, bar_frame, from_above] = image.frames() else panic("there are two plots and a bar")
    bar = image.bar(bar_frame)

    // This is beside the plane's mark, which hides the dimmer colors.
    mark = image.bottom_axis(from_above).pixel(F64(snapshot.at) * 1000)
    column = if snapshot.at == 0 { mark + 2 } else { mark - 2 }

    (by_x, by_y) = diffraction.projections(snapshot.field)
    for (plot, powers) in [(from_side, by_y), (from_above, by_x)] {
      up = image.left_axis(plot)
      for row in plot.top..plot.bottom() {
        place = (up.value(row) / 1000 - position(0)) / spacing
        below = place.floor().to_int(0, samples - 2) else continue
        power = powers[below] + (powers[below + 1] - powers[below]) * (place - F64(below))
        (low, high) = bar.bounds(image.get(column, row))
        expect 0.95 * low <= power * spacing / 1000 <= 1.05 * high
      }
    }
  }
}

test "the table's widths are those of diffraction's light" with scenarios {
  for snapshot in relay_snapshots() {
    (by_x, by_y) = diffraction.projections(snapshot.field)
    for (cell, powers) in [(snapshot.row[2], by_x), (snapshot.row[3], by_y)] {
      expect cell.to_float() is some(width)
        and width.is_near(diffraction.half_width(powers) * 1000, 1e-4)
    }
  }
}

// The model of diffraction takes its phases from the program's own reader, so it can't show this.
test "the sign of a phase says which way a spot swings" with scenarios {
  // At the focal plane HG1,0 has gained a quarter turn on HG0,0. If it started behind, the two are
  // then more in step than not, and add up where x is positive.
  (sign, side) = each(("-", 1.0), ("", -1.0))
  phase = "{sign}{each("1 rad", "90 deg")}"
  modes = "mode 0 0 weight 1 phase 0 deg\nmode 1 0 weight 0.6 phase {phase}"
  with_bench("waist 1 mm\n{modes}\ngap 1 m\nlens 1 m\ngap 1 m\nplane 2 m", () => {
    expect run_command("bench out").exit_code == 0
    image = saved_image("out/plane-1.ppm")
    Plot { across, up, bar, .. } = image.cross_section().intensity
    toward = bar.value(image.get(across.pixel(0.1 * side), up.pixel(0)))
    away = bar.value(image.get(across.pixel(-0.1 * side), up.pixel(0)))
    expect toward > 5 * away
  })
}

test "lenses in contact are labeled with their number, and not with the first's focal length"
    with scenarios {
  text = """
    waist 0.5 mm
    mode 0 0 weight 1 phase 0 deg
    gap 100 mm
    lens 100 mm
    lens -50 mm
    gap 200 mm
    """
  tables = """
            power  phase
                %    deg
    HG0,0  100.00   0.00

                   z        w       Wx       Wy        R  Gouy  HG0,0
                  mm       mm       mm       mm       mm   deg    deg
    input          0      0.5      0.5      0.5     flat  0.00   0.00
    gap 100 mm   100  0.50162  0.50162  0.50162    15504  4.61   4.61
    lens 100 mm  100  0.50162  0.50162  0.50162  -100.65  4.61   4.61
    lens -50 mm  100  0.50162  0.50162  0.50162   99.359  4.61   4.61
    gap 200 mm   300   1.5135   1.5135   1.5135   298.94  7.65   7.65

             reached         z        w0      zR        zx        Wx        zy        Wy
                            mm        mm      mm        mm        mm        mm        mm
    waist 0      yes         0       0.5  1241.1         0       0.5         0       0.5
    waist 1       no       200  0.040285  8.0571       200  0.040285       200  0.040285
    waist 2       no  1.265465  0.039772  7.8531  1.265465  0.039772  1.265465  0.039772
    """
  with_bench(text, () => {
    expect run_command("bench out") == CommandResult { stdout: "{tables}\n" }
    image = saved_image("out/side.ppm")
    expect image.text(0, image.width, image.frames()[0].top - 45) == "2 lenses"
  })
}

test "a bench without a scale has the pictures that it had before there was one" with scenarios {
  with_bench(telephoto, () => {
    expect run_command("bench out").stderr == ""
    checksums = ["side", "plane-1", "plane-2", "plane-3", "plane-4"].map(name => {
      crc.crc32(0, read_file_bytes("out/{name}.ppm") else panic("it's missing"))
    })

    expect checksums == [0x0a8b0f53, 0x6ff3349d, 0xcf95814d, 0x4454cd63, 0xdf73739f]
  })
}
