// These tests run the real main on a simulated machine.
import server/scenarios { CommandResult, run_command, start_command }

const march: Str = embed "../../examples/march.json"
const march_report: Str = embed "../../examples/march.txt"
const march_json_report: Str = embed "../../examples/march.plan.json"

fn with_tool(scene: fn()) {
  scenarios.run(main, autostart: false, files: [("march.json", march)], scene)
}

test "the example, from a file or from standard input" with scenarios {
  with_tool(() => {
    expect run_command("march.json") == CommandResult { stdout: march_report }
    expect run_command("", input: march) == CommandResult { stdout: march_report }
  })
}

test "the example as JSON" with scenarios {
  with_tool(() => {
    expect run_command("--json march.json") == CommandResult { stdout: march_json_report }
  })
}

test "an empty railway has an empty plan" with scenarios {
  with_tool(() => {
    expect run_command("", input: `{"activities": [], "lines": [], "jobs": []}`).stdout
      == "CLOSURES\nNone\n\nREFUSED\nNone\n\nCHARGES\nNone\n\nALLOWANCES\nNone\n"
  })
}

test "a job whose deadline is before every window is told so" with scenarios {
  with_tool(() => {
    expect run_command("", input: march.replace("2027-04-30", "2026-04-30")).stdout
      .contains("by 2026-04-30 00:00\n  The line has no window between the job's dates.\n")
  })
}

test "a name can't send control characters to the terminal" with scenarios {
  with_tool(() => {
    report = run_command("", input: march.replace("Bridges", `\u001b[2J\n`)).stdout
    expect not report.has(27) and report.count("\n") == march_report.count("\n")
  })
}

table Mistake    | was: Str         | now: Str          | message: Str {
  repeated_line  | `"name": "Moor"` | `"name": "Coast"` | "two lines are named Coast"
  shared_section | "Summit"         | "Harbour"         | "section Harbour is on two lines"
  own_diversion  | `n": "Moor"`     | `n": "Coast"`     | "line Coast can't be its own diversion"
  bad_diversion  | `n": "Moor"`     | `n": "Fen"`       | "line Coast has an unknown diversion, Fen"
  repeated_id    | "S2"             | "S1"              | "two jobs have the id S1"
  bad_line       | `ne": "Moor"`    | `ne": "Fen"`      | "job T2 is on an unknown line, Fen"
  no_sections    | `["Viaduct"]`    | "[]"              | "job B1 has no sections"
  bad_section    | `["Viaduct"]`    | `["Summit"]`      | "job B1 needs section Summit, which isn't on its line"
  bad_activity   | `["tamping"]`    | `["tampng"]`      | "job B1 names an unknown activity, tampng"
  no_minutes     | "240"            | "0"               | `"jobs[0].minutes": must be at least 1`
}

test "a mistake in the input is named, and no plan is printed" with scenarios {
  mistake = each(Mistake.all)
  with_tool(() => {
    expect run_command("", input: march.replace(mistake.was, mistake.now))
      == CommandResult { exit_code: 2, stderr: "closure-hours: {mistake.message}\n" }
  })
}

test "a missing file is an error" with scenarios {
  with_tool(() => {
    expect run_command("x")
      == CommandResult { exit_code: 2, stderr: "closure-hours: \"x\": no such file or folder\n" }
  })
}

test "damaged input is planned or turned away, and never panics" (position: u16, new_byte: u8?) {
  var damaged = copy march.bytes
  index = Int(position) % damaged.size
  if new_byte is some(byte) { damaged[index] = byte } else { damaged.truncate(index) }
  given = input.read(damaged) catch _ { return }
  plan = closure_hours.plan(given.network, given.jobs) catch _ { return }
  expect text_report.write(plan).starts_with("CLOSURES\n")
}

test "a reader that goes away ends the tool with 141" with scenarios {
  with_tool(() => {
    process = start_command("march.json")
    process.close_output()
    expect process.wait_for_exit(1m) == 141
  })
}
