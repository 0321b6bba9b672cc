// closure-hours [FILE]
//
// Reads a network and its jobs from the named file or standard input, and prints their plan.
import cli
import io
import ./input
import ./planner
import ./text_report

// Shares a railway's closure hours among the jobs in a JSON file.
data Options { file: cli.File? }

Options is cli.Cli { file as "FILE" }

fn make_plan(file: cli.File?) -> planner.Plan {
  given = input.read(io.reader_or_stdin(file?.path()).read_all())
  planner.plan(given.network, given.jobs)
}

fn main() -> u8 {
  options = cli.read<Options>("closure-hours") catch e { return cli.report(e) }
  plan = make_plan(options.file) catch e { return io.report(2, "closure-hours: {e}") }
  io.with_stdout(add => add(text_report.write(plan))) catch e {
    return io.report(3, "closure-hours: the output is incomplete: {e}")
  }

  0
}
