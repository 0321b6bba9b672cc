const sample: Str = """
  \{"activities": ["survey", "tamping"],
   "lines": [
     \{"name": "coast", "sections": ["pier"], "allowance_minutes": 600, "diversion": "inland",
      "windows": [\{"start": "0000-01-01 01:00", "end": "0000-01-01 05:00"}]},
     \{"name": "inland", "sections": [], "allowance_minutes": 0, "windows": []}],
   "jobs": [
     \{"id": "a", "team": "track", "line": "coast", "sections": ["pier"], "activity": "tamping",
      "minutes": 90, "not_before": "0000-01-01 00:30", "deadline": "0000-01-02 00:00",
      "incompatible": ["survey"]}]}
  """

test "every field reaches the library" {
  input = read(sample)
  expect input.network.activities == ["survey", "tamping"]
  expect input.network.lines[0] == Line {
    name: "coast",
    sections: ["pier"],
    allowance: 600,
    windows: [Span { start: 60, end: 300 }],
    diversion: "inland",
  }

  expect input.jobs == [
    Job {
      id: "a",
      team: "track",
      line: "coast",
      sections: ["pier"],
      activity: "tamping",
      minutes: 90,
      not_before: 30,
      deadline: 1440,
      incompatible: ["survey"],
    },
  ]
}

fn complaint(was: Str, now: Str) -> Text {
  _ = read(sample.replace(was, now)) catch json.Error(e) { return "{e}" }
  "none"
}

test "a mistake is reported with its place" {
  expect complaint("diversion", "divertion")
    == `"lines[0]": line 3: divertion isn't allowed here. Did you mean diversion?`
  expect complaint("incompatible", "incompatibles").starts_with(`"jobs[0]": line 9: incompatibles`)
  expect complaint("05:00", "01:00") == `"lines[0].windows[0]": must end after it starts`
  expect complaint("01-02", "02-30")
    == `"jobs[0].deadline": must be a time such as 2027-03-06 23:30`
  expect complaint("90", "0") == `"jobs[0].minutes": must be at least 1`
  expect complaint("600", "-1").starts_with(`"lines[0].allowance_minutes": must be`)
  expect complaint("track", " ") == `"jobs[0].team": can't be blank`
}
