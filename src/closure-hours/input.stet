// Reads the command's input, a JSON file with a network and its jobs.
import json { Json }
import closure_hours/calendar { Minutes, Span, Time }
import closure_hours/jobs { Job, JobMinutes }
import closure_hours/network { Line, Network }

pub data Input { network: Network, jobs: List<Job> }

// An unknown field is an error, since a misspelled "diversion" would otherwise switch off a rule.
pub fn read(source: [u8]) -> Input {
  file = json.decode_strict<InputFile>(source)
  Input {
    network: Network(file.lines.map(line => line.to_line()), file.activities),
    jobs: file.jobs.map(job => job.to_job()),
  }
}

data InputFile is Json { activities: List<Name>, lines: List<LineEntry>, jobs: List<JobEntry> }

type Name = Text where not it.is_blank(), "can't be blank"

// A time that's written as in "2027-03-06 23:30".
data Stamp { time: Time }

Stamp is Shown, FromText {
  misfit = "must be a time such as 2027-03-06 23:30"

  fn text(self) -> Text { calendar.format_time(@time) }
  fn read(text: Str) -> Stamp? { Stamp { time: try calendar.parse_time(text) } }
}

data WindowEntry { start: Stamp, end: Stamp }
  where start.time < end.time, "must end after it starts"

data LineEntry {
  name: Name,
  sections: List<Name>,
  allowance_minutes: Minutes,
  windows: List<WindowEntry>,
  diversion: Name?,
}

fn LineEntry.to_line(self) -> Line {
  Line {
    name: @name,
    sections: @sections,
    allowance: @allowance_minutes,
    windows: @windows.map(window => Span { start: window.start.time, end: window.end.time }),
    diversion: @diversion,
  }
}

data JobEntry {
  id: Name,
  team: Name,
  line: Name,
  sections: List<Name>,
  activity: Name,
  minutes: JobMinutes,
  deadline: Stamp,
  not_before: Stamp?,
  incompatible: List<Name> = [],
}

fn JobEntry.to_job(self) -> Job {
  Job {
    id: @id,
    team: @team,
    line: @line,
    sections: @sections,
    activity: @activity,
    minutes: @minutes,
    deadline: @deadline.time,
    not_before: @not_before?.time else 0,
    incompatible: @incompatible,
  }
}
