// Helpers and benches for the tests in command/, which run the real main on a simulated machine.
// That folder has a file for each subject.
import server/scenarios { CommandResult, read_file_bytes, run_command }
import ./reading { Image }

// In the scene, the file `bench` has this text.
pub fn with_bench(text: Str, scene: fn()) {
  scenarios.run(main, autostart: false, files: [("bench", text)], scene)
}

// The run succeeds, and prints just these tables and warnings.
pub fn expect_tables(text: Str, tables: Str, warnings: Str = "") {
  with_bench(text, () => {
    expect run_command("bench out") == CommandResult { stdout: "{tables}\n", stderr: warnings }
  })
}

// The run prints just this message, and doesn't even make the folder.
pub fn expect_refusal(text: Str, message: Str) {
  with_bench(text, () => {
    expect run_command("bench out")
      == CommandResult { exit_code: 1, stderr: "beam-modes: {message}\n" }
    scenarios.main_host().edit_disk(disk => {
      with Fs, Disk, FileInfo, FileControl = edit disk { expect not io.exists("out") }
    })
  })
}

// The rows of the table with this index, without its two lines of headings.
pub fn table_rows(printed: Str, index: Int) -> List<Str> {
  table_text = printed.split_text("\n\n").get(index) else panic("there are three tables")
  copy table_text.lines()[2..]
}

pub fn number_in(cell: Str) -> F64 { cell.to_float() else panic("it's a number") }

pub fn is_whole_ppm(name: Str) -> Bool {
  read_file_bytes(name) is some(file) and Image.of(file) is not none
}

pub fn saved_image(name: Str) -> Image {
  Image.of(read_file_bytes(name) else panic("it's missing")) else panic("it's not a whole PPM")
}

// The top label of a cross-section's intensity bar, as it's written there.
pub fn top_label(folder: Str, number: Int) -> Text {
  saved_image("{folder}/plane-{number}.ppm").cross_section().top_label
}

pub fn intensity_tops(folder: Str) -> List<F64> {
  [1, 2, 3, 4].map(number => number_in(top_label(folder, number)))
}

// A plain 1 mm beam, whose bench goes on from line 3.
pub const plain_beam = "waist 1 mm\nmode 0 0 weight 1 phase 0 deg"

pub const plain_mode_table = """
          power  phase
              %    deg
  HG0,0  100.00   0.00
  """

pub const focus = """
  waist 0.5 mm
  mode 0 0 weight 2 phase 0 deg
  mode 1 0 weight 1 phase 90 deg
  gap 100 mm
  lens 200 mm
  gap 400 mm
  plane 300 mm
  """

pub const tight_focus = """
  waist 5 mm
  mode 0 0 weight 1 phase 0 deg
  lens 5 mm
  gap 10 mm
  plane 5 mm
  """

// Its planes' peaks are about 4.6, 78, 75 and 26 W/mm².
pub const telephoto = """
  wavelength 1064 nm
  waist 0.37 mm at -90 mm
  mode 0 0 weight 1 phase 0 deg
  mode 1 0 weight 0.2 phase 0 deg
  mode 2 0 weight 0.1 phase 90 deg
  mode 0 2 weight 0.1 phase 90 deg
  gap 250 mm
  lens -100 mm
  gap 180 mm
  lens 150 mm
  gap 700 mm
  plane 0 mm
  plane waist 2
  plane gouy 90 deg
  plane gouy 180 deg
  """
