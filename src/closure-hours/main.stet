// closure-hours [--json] [FILE]
//
// Reads a network and its jobs from the named file or standard input, and prints their plan.
import cli
import closure_hours
import io
import ./input
import ./json_report
import ./text_report

// Shares a railway's closure hours among the jobs in a JSON file.
data Options {
  file: cli.File?,
  json: Bool,  // print the plan as JSON
}

Options is cli.Cli { file as "FILE" }

fn make_plan(file: cli.File?) -> closure_hours.Plan {
  given = input.read(io.reader_or_stdin(file?.path()).read_all())
  closure_hours.plan(given.network, given.jobs)
}

fn main() -> u8 {
  options = cli.read<Options>("closure-hours") catch e { return cli.report(e) }
  plan = make_plan(options.file) catch e { return io.report(2, "closure-hours: {e}") }
  report = if options.json { json_report.write(plan) } else { text_report.write(plan) }
  io.with_stdout(add => add(report)) catch e {
    return io.report(3, "closure-hours: the output is incomplete: {e}")
  }

  0
}
