import ./closure_hours
import ./jobs { Job }
import ./samples { inland, span, survey, two_lines }

const new_year = year_span(1).start

// The bridge team has a night inland, and then shares one over New Year with the signal team.
fn two_nights() -> Schedule {
  network = two_lines(300, [span(0, 300), span(new_year - 60, new_year + 300)])
  later = Job { ..survey("", 1), not_before: 300, deadline: new_year + 300 }
  jobs = [
    Job { ..later, id: "relays", team: "signals", minutes: 200 },
    Job { ..later, id: "pier", team: "bridges", minutes: 50 },
    Job { ..inland(survey("culvert", 45)), team: "bridges" },
  ]

  closure_hours.plan(network, jobs).schedule
}

test "closures are listed in the order that they start" {
  expect closure_list(two_nights()).map(listed => (listed.line, listed.span))
    == [("inland", span(0, 45)), ("coast", span(new_year - 60, new_year + 140))]
}

test "a team pays for its own jobs, on every line" {
  expect team_totals(two_nights()) == [
    TeamTotal { team: "bridges", minutes: 45 + 40 },
    TeamTotal { team: "signals", minutes: 160 },
  ]
}

test "a closure over New Year uses both years' allowances" {
  expect allowance_usage(two_nights()).map(usage => (usage.line, usage.year, usage.minutes_closed))
    == [("coast", 0, 60), ("coast", 1, 140), ("inland", 0, 45)]
}
