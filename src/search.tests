import ../samples { booked, inland, span, survey, tamping, two_lines }

// A schedule with these jobs booked at these starts.
fn schedule_with(
  allowance: calendar.Minutes,
  windows: List<Span>,
  jobs: [(Job, Time)],
) -> Schedule {
  var schedule = Schedule(two_lines(allowance, windows))
  for (job, start) in jobs {
    expect schedule.book(if job.line == "coast" { 0 } else { 1 }, booked(job, start)) == []
  }

  schedule
}

const nights: List<Span> = [span(0, 300), span(1000, 1300)]

test "a job with nothing to join starts as early as it may" {
  schedule = schedule_with(600, nights, [])
  expect best_span(schedule, 0, survey("a", 60)) == span(0, 60)
  expect best_span(schedule, 0, Job { ..survey("a", 60), not_before: 240 }) == span(240, 300)
  expect best_span(schedule, 0, Job { ..survey("a", 60), not_before: 241 }) == span(1000, 1060)
}

test "a job has to fit in one window, by its deadline" {
  schedule = schedule_with(600, nights, [])
  expect best_span(schedule, 0, survey("a", 301)) is none
  expect best_span(schedule, 0, Job { ..survey("a", 60), deadline: 59 }) is none
  expect best_span(schedule, 0, Job { ..survey("a", 60), deadline: 60 }) == span(0, 60)
}

test "a job waits for a later closure if it can share it" {
  schedule = schedule_with(600, nights, [(survey("a", 100), 1100)])
  expect best_span(schedule, 0, survey("b", 60)) == span(1100, 1160)
  expect best_span(schedule, 0, survey("b", 150)) == span(1050, 1200)
  expect best_span(schedule, 0, tamping("b", 60)) == span(0, 60)
}

test "a job starts once the diversion is open again" {
  schedule = schedule_with(600, nights, [(inland(survey("a", 100)), 30)])
  expect best_span(schedule, 0, survey("b", 60)) == span(130, 190)
}

test "a job slides over New Year until both years can pay for it" {
  new_year = year_span(1).start
  schedule = schedule_with(100, [span(new_year - 500, new_year + 500)], [])
  expect best_span(schedule, 0, Job { ..survey("a", 170), deadline: new_year + 500 })
    == span(new_year - 100, new_year + 70)
}

test "the nearest miss has the fewest jobs in its way" {
  schedule = schedule_with(600, nights, [
    (survey("a", 300), 0),
    (survey("b", 300), 0),
    (survey("c", 300), 1000),
  ])
  expect best_span(schedule, 0, tamping("d", 60)) == span(1000, 1060)
}

test "a job waits years for a closure to share, or for a nearer miss" {
  (later, end) = (year_span(50).start + 500, calendar.end_of_time)
  booked_late = Job { ..survey("a", 100), deadline: end }
  schedule = schedule_with(100, [span(0, end)], [(booked_late, later)])
  expect best_span(schedule, 0, Job { ..survey("b", 60), deadline: end }) == span(later, later + 60)

  // No two years can pay for this one, and the first New Year comes closest.
  new_year = year_span(1).start
  expect best_span(schedule, 0, Job { ..survey("b", 201), deadline: end })
    == span(new_year - 101, new_year + 100)
}
