// The railway: its lines, when and for how long each may close, and the kinds of work done on it.
pub module

import ./calendar { Minutes, Span, Time }

pub data Line {
  name: Text,
  sections: List<Text>,
  allowance: Minutes,       // How long the line may be closed in each calendar year.
  windows: List<Span>,      // When it may close.
  diversion: Text? = none,  // The line that takes its trains meanwhile.
}

// Whether one line is the other's diversion, in which case they can't be closed together.
pub fn Line.is_paired_with(self, other: Line) -> Bool {
  @diversion == other.name or other.diversion == @name
}

pub type NetworkError =
  | repeated_line(line: Text)
  | repeated_section(section: Text)
  | own_diversion(line: Text)
  | unknown_diversion(line: Text, diversion: Text)

pub NetworkError is Shown {
  fn text(self) -> LogLine {
    match self {
      :repeated_line(line) => "two lines are named {line}"
      :repeated_section(section) => "section {section} is on two lines"
      :own_diversion(line) => "line {line} can't be its own diversion"
      :unknown_diversion(line, diversion) => "line {line} has an unknown diversion, {diversion}"
    }
  }
}

// Each line's windows are in order here, and those that touched have been joined.
pub type Network { pub readonly lines: List<Line>, pub readonly activities: List<Text> }
  claim every line in @lines { line.diversion != line.name }
  claim every line in @lines { calendar.are_apart(line.windows) }
  claim are_distinct(@lines)

// No two lines have the same name, or a section in common.
spec fn are_distinct(lines: [Line]) -> Bool {
  every j in 0..lines.size {
    every i in 0..j {
      lines[i].name != lines[j].name
        and every section in lines[i].sections { not lines[j].sections.has(section) }
    }
  }
}

spec fn has_valid_diversion(line: Line, lines: [Line]) -> Bool {
  diversion = line.diversion else return true
  diversion != line.name and any other in lines { other.name == diversion }
}

// Jobs may only name these activities, so that a misspelled one can't hide an incompatibility.
pub fn Network.new(lines: [Line], activities: [Text]) -> Network fails NetworkError {
  claim if succeeds { result.activities == activities }

  // The lines are the ones that were given, and may close in just the same minutes.
  claim if succeeds {
    result.lines.size == lines.size and every i, line in lines {
      Line { ..result.lines[i], windows: line.windows } == line and every minute: Time {
        calendar.covers(result.lines[i].windows, minute) == calendar.covers(line.windows, minute)
      }
    }
  }

  claim succeeds
    == (are_distinct(lines) and every line in lines { has_valid_diversion(line, lines) })

  check_distinct(lines)
  check_diversions(lines)
  Network {
    lines: lines.map(line => Line { ..line, windows: calendar.join_spans(line.windows) }),
    activities: copy activities,
  }
}

// A section on two lines is refused, since closing either line would then block the other too.
fn check_distinct(lines: [Line]) {
  claim succeeds == are_distinct(lines)

  var names = Set<Text>(), sections = Set<Text>()
  for at, line in lines {
    invariant every earlier in lines[..at] {
      names.has(earlier.name) and every section in earlier.sections { sections.has(section) }
    }

    invariant every name in names {
      any earlier in lines[..at] { earlier.name == name }
    }

    invariant every section in sections {
      any earlier in lines[..at] { earlier.sections.has(section) }
    }

    if names.has(line.name) { fail NetworkError.repeated_line(line.name) }
    if line.sections.first_where(section => sections.has(section)) is some(section) {
      fail NetworkError.repeated_section(section)
    }

    names.add(line.name)
    sections.extend(line.sections)
  }
}

fn check_diversions(lines: [Line]) {
  claim succeeds == every line in lines { has_valid_diversion(line, lines) }

  for line in lines {
    diversion = line.diversion else continue
    if diversion == line.name { fail NetworkError.own_diversion(line.name) }
    if not lines.any(other => other.name == diversion) {
      fail NetworkError.unknown_diversion(line.name, diversion)
    }
  }
}
