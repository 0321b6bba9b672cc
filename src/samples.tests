// Small values for the tests to start from.
import ./calendar { Span, Time }
import ./jobs { Job, JobMinutes }

pub fn span(start: Time, end: Time) -> Span { Span { start, end } }

// A job that's compatible with any other, for a team with the same name.
pub fn survey(id: Str, minutes: JobMinutes) -> Job {
  Job {
    id,
    team: id,
    line: "coast",
    sections: ["pier"],
    activity: "survey",
    minutes,
    deadline: 10_000,
  }
}

// A job that can't share its section with a survey.
pub fn tamping(id: Str, minutes: JobMinutes) -> Job {
  Job { ..survey(id, minutes), activity: "tamping", incompatible: ["survey"] }
}
