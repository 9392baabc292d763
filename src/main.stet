// beam-modes BENCH
import cli
import io
import system
import ./bench
import ./refusal
import ./report
import ./tracing { Trace }

// Traces a laser beam through the gaps and lenses in a bench file.
data Options { bench: cli.File }

Options is cli.Cli { bench as "BENCH" }

fn run(options: Options) {
  setup = bench.parse(io.read(options.bench.path()).utf8_lossy())
  io.write_stdout(report.tables(setup, Trace(setup)))
}

fn report_error(exit_code: u8, message: Str) -> u8 {
  io.report(exit_code, "beam-modes: {system.unquoted_line(message)}")
}

fn main() -> u8 {
  options = cli.read<Options>("beam-modes") catch e { return cli.report(e) }
  run(options) catch failure {
    return match failure {
      refusal.Refusal(e) => report_error(1, e.message())
      refusal.Missing(e) => report_error(1, e.message)
      io.Error(e) => report_error(2, "{e}")
    }
  }

  0
}
