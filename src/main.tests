// These tests run the real main on a simulated machine.
import server/scenarios { CommandResult, read_file, read_file_bytes, run_command, write_file }
import ./reading { Image }

const focus = """
  waist 0.5 mm
  mode 0 0 weight 2 phase 0 deg
  mode 1 0 weight 1 phase 90 deg
  gap 100 mm
  lens 200 mm
  gap 400 mm
  plane 300 mm
  """

const focus_table = """
         power  phase
             %    deg
  HG0,0  80.00   0.00
  HG1,0  20.00  90.00

                 z         w       Wx        Wy        R    Gouy   HG0,0   HG1,0
                mm        mm       mm        mm       mm     deg     deg     deg
  input          0       0.5  0.59161       0.5     flat    0.00    0.00    0.00
  gap 100 mm   100   0.50162  0.59265   0.50162    15504    4.61    4.61    9.21
  lens 200 mm  100   0.50162  0.59265   0.50162  -202.61    4.61    4.61    9.21
  plane 1      300  0.080571  0.07024  0.080571      400   90.00   90.00  180.00
  gap 400 mm   500    0.5144  0.60092    0.5144   207.64  166.41  166.41  332.82
  """

fn with_bench(text: Str, scene: fn()) {
  scenarios.run(main, autostart: false, files: [("bench", text)], scene)
}

test "the table has a row for the input, each element and each plane" with scenarios {
  with_bench(focus, () => {
    expect run_command("bench out") == CommandResult { stdout: "{focus_table}\n" }
  })
}

test "a bad bench is refused by line number, and nothing is drawn" with scenarios {
  (line, message) = each(
    ("gap -5 mm", "a gap can't be negative"),
    ("plane 501 mm", "the plane is outside the bench, which runs from 0 to 500 mm"),
    ("lens 50", "expected a line such as `lens 100 mm`"),
  )
  with_bench("{focus}\n{line}", () => {
    expect run_command("bench out")
      == CommandResult { exit_code: 1, stderr: "beam-modes: line 8: {message}\n" }
    expect read_file_bytes("out/side.ppm") is none and read_file_bytes("out/plane-1.ppm") is none
  })
}

test "a file that can't be read exits with 2" with scenarios {
  with_bench(focus, () => {
    expect run_command("x out")
      == CommandResult { exit_code: 2, stderr: "beam-modes: \"x\": no such file or folder\n" }
  })
}

fn is_whole_ppm(name: Str) -> Bool {
  read_file_bytes(name) is some(file) and Image.of(file) is not none
}

test "there's a side view, and a picture of each plane, numbered in the file's order"
    with scenarios {
  with_bench("{focus}\nplane 0 mm", () => {
    expect run_command("bench out").exit_code == 0
    expect is_whole_ppm("out/side.ppm")
    expect is_whole_ppm("out/plane-1.ppm") and is_whole_ppm("out/plane-2.ppm")

    write_file("other", "plane 400 mm\n{focus.replace("plane 300", "plane 0")}")
    expect run_command("other again").exit_code == 0
    expect read_file_bytes("out/plane-2.ppm") == read_file_bytes("again/plane-2.ppm")
    expect read_file_bytes("out/plane-1.ppm") != read_file_bytes("again/plane-1.ppm")
  })
}

test "the bench file isn't overwritten" with scenarios {
  with_bench(focus, () => {
    write_file("plane-1.ppm", focus)
    expect run_command("plane-1.ppm .").exit_code == 2
    expect read_file("plane-1.ppm") == focus
  })
}

test "the smallest and largest lengths are drawn, with their labels" with scenarios {
  elements = each(
    "waist 0.001 nm\nwavelength 0.001 nm\ngap 0.001 nm\nplane 0.001 nm",
    "waist 999999 m\nwavelength 0.001 nm\nlens 0.001 nm\ngap 0.001 nm\nplane 0.001 nm",
    "waist 1000 m\nlens -999999.123456789 m\ngap 1e6 m\nplane 999999.123456789 m",
  )
  with_bench("mode 3 0 weight 1e308 phase -1e308 deg\n{elements}", () => {
    expect run_command("bench out").exit_code == 0
    expect is_whole_ppm("out/side.ppm") and is_whole_ppm("out/plane-1.ppm")
  })
}

test "a picture that can't be saved exits with 2, and no table is printed" with scenarios {
  with_bench(focus, () => {
    write_file("out/plane-1.ppm/in-the-way", "")
    outcome = run_command("bench out")
    expect outcome.exit_code == 2
      and outcome.stdout == ""
      and outcome.stderr.contains("plane-1.ppm")
  })
}
