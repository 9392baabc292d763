// beam-modes BENCH FOLDER
import cli
import io
import system
import ./bench as bench_file { Bench }
import ./exposure { Intensity }
import ./finding { Site }
import ./pattern { Pattern }
import ./picture { Picture }
import ./picture_name
import ./refusal
import ./report
import ./section { Section }
import ./side_view
import ./stretch
import ./tracing { Trace }
import ./warning { Warning }

// Traces a mix of laser modes through the gaps and lenses in a bench file, saves pictures of it,
// and prints its widths, phases and waists.
data Options {
  bench: cli.File,   // the bench file
  folder: cli.File,  // where to save the pictures
}

Options is cli.Cli { bench as "BENCH", folder as "FOLDER" }

fn Options.file(self, name: Str) -> Path { "{@folder.path()}/{name}" }

type WouldOverwriteBench {}

// Nothing is drawn or written until the bench has been accepted. Tracing can refuse it too, and so
// can finding its planes.
claim before picture.Picture.new(_, _, _) {
  bench_file.parse returned _ and Trace.new returned _ and finding.sites returned _
}

claim before io.make_folders(_, _) {
  bench_file.parse returned _ and Trace.new returned _ and finding.sites returned _
}

claim before io.save(_, _, _) {
  bench_file.parse returned _ and Trace.new returned _ and finding.sites returned _
}

// Every file that's saved is one picture's whole PPM.
claim before io.save(_, contents, _) {
  any Picture.ppm(_) returned file { file == contents }
}

// Nothing is removed or renamed.
claim never uses files except [io.read, io.list_names, io.is_same_file, io.make_folders, io.save]
claim never uses io.save except [save]

// A plane's cross-section shows the beam that's at that plane, on the bench's scale.
spec fn section_at(bench: Bench, trace: Trace, index: Int, plane: Site) -> Section {
  beam = trace.beam_at(plane.at)
  title = report.plane_title(index + 1, plane.at, beam)
  section.draw(Pattern(bench.mix, beam), title, bench.scale?.top)
}

// The picture that belongs under a name.
spec fn belongs(picture: Picture, name: Str, bench: Bench, trace: Trace, planes: [Site]) -> Bool {
  (name == "side.ppm" and picture == side_view.draw(bench, trace, planes))
    or any index, plane in planes {
      name == "plane-{index + 1}.ppm" and picture == section_at(bench, trace, index, plane).picture
    }
}

claim before save(picture, name, _) {
  any Trace.new(bench) returned trace {
    (last bench_file.parse returned parsed and identical(parsed, bench))
      and any finding.sites(marked, stretches) returned planes {
        identical(marked, bench.layout.planes)
          and identical(stretches, stretch.along(bench, trace))
          and belongs(picture, name, bench, trace, planes)
      }
  }
}

// The scale changes no table or side view, and nothing that they're made from.
pub proof fn scale_is_ignored(bench: Bench, other: Bench, trace: Trace, planes: [Site]) {
  require identical(other, Bench { ..bench, scale: other.scale })

  claim identical(Trace(bench) catch _ { trace }, Trace(other) catch _ { trace })
  claim report.tables(bench, trace, stretch.along(bench, trace), planes)
    == report.tables(other, trace, stretch.along(other, trace), planes)
  claim side_view.draw(bench, trace, planes) == side_view.draw(other, trace, planes)
}

fn save(picture: Picture, name: Str, options: Options) {
  // It saves this picture, under this name.
  claim if succeeds { io.save returned _ }
  claim before io.save(target, contents, _) {
    target == options.file(name) and contents == picture.ppm()
  }

  // The bench file is never written over, and the sync is never skipped.
  claim before io.save(target, _, durable) {
    durable and last io.is_same_file(target, options.bench.path()) returned false
  }

  file = options.file(name)
  if io.is_same_file(file, options.bench.path()) { fail WouldOverwriteBench {} }

  // Without the sync that this makes, a power cut could leave a picture empty or cut short.
  io.save(file, picture.ppm())
}

// `tops` has where each cross-section's intensity plot ends.
fn print_warnings(bench: Bench, trace: Trace, tops: [Intensity], folder: Path) {
  // A plot that goes past the scale never passes in silence, whatever the folder holds.
  claim if bench.scale is some(scale) and warning.overexposure(tops, scale.top) is some(over) {
    last io.print_error(text) returned _
      and text == "beam-modes: {Warning.too_bright(scale.line, over).message()}"
  }

  // Nothing is printed without one of the three causes.
  claim before io.print_error(_) {
    warning.first_steep_line(bench, trace) is not none
      or (last warning.leftovers returned found and not found.is_empty())
      or (bench.scale is some(scale) and any top in tops { top > scale.top })
  }

  // The pictures are saved by now, so a folder that can't be listed doesn't fail the run.
  names = io.list_names(folder) catch _ { [] }
  for due in warning.due(bench, trace, tops, names) {
    io.print_error("beam-modes: {due.message()}")
  }
}

fn run(options: Options) {
  // A run that succeeds has saved every picture.
  claim if succeeds {
    save(name: "side.ppm") returned _ and any bench_file.parse(_) returned bench {
      every index in 0..bench.layout.planes.size { save(name: "plane-{index + 1}.ppm") returned _ }
    }
  }

  // It has then looked for warnings, with the top of each cross-section that it drew.
  claim if succeeds { print_warnings called }
  claim before print_warnings(bench, trace, tops, _) {
    (last bench_file.parse returned parsed and identical(parsed, bench))
      and (last Trace.new returned traced and identical(traced, trace))
      and last finding.sites returned planes
      and tops.size == planes.size
      and every index, plane in planes { tops[index] == section_at(bench, trace, index, plane).top }
  }

  // A run that fails has printed no warning.
  claim if fails { io.print_error never called }

  bench = bench_file.parse(io.read(options.bench.path()).utf8_lossy())
  trace = Trace(bench)
  stretches = stretch.along(bench, trace)
  planes = finding.sites(bench.layout.planes, stretches)

  io.make_folders(options.folder.path())
  save(side_view.draw(bench, trace, planes), picture_name.side_view, options)
  var tops = List<Intensity>()
  for index, plane in planes {
    invariant every done in 0..index { save(name: "plane-{done + 1}.ppm") returned _ }

    beam = trace.beam_at(plane.at)
    title = report.plane_title(index + 1, plane.at, beam)
    drawn = section.draw(Pattern(bench.mix, beam), title, bench.scale?.top)
    save(drawn.picture, picture_name.of_plane(index + 1), options)
    tops.push(drawn.top)
  }

  io.write_stdout(report.tables(bench, trace, stretches, planes))
  print_warnings(bench, trace, tops, options.folder.path())
}

fn report_error(exit_code: u8, message: Str) -> u8 {
  io.report(exit_code, "beam-modes: {system.unquoted_line(message)}")
}

fn main() -> u8 {
  options = cli.read<Options>("beam-modes") catch e { return cli.report(e) }
  run(options) catch failure {
    return match failure {
      refusal.Refusal(e) => report_error(1, e.message())
      refusal.Missing(e) => report_error(1, e.message)
      WouldOverwriteBench(_) => report_error(2, "a picture would overwrite the bench file")
      io.Error(e) => report_error(2, "{e}")
    }
  }

  0
}
