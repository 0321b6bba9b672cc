import ./samples { booked, coast, span, survey }

test "a job joins the closures that it touches, and leaves the others" {
  var schedule = LineSchedule(coast(600, [span(0, 1000)]))
  schedule.add(booked(survey("late", 60), 500))
  schedule.add(booked(survey("b", 60), 100))
  schedule.add(booked(survey("a", 60), 0))
  expect schedule.closures.map(closure => closure.span)
    == [span(0, 60), span(100, 160), span(500, 560)]

  schedule.add(booked(survey("bridge", 50), 60))
  expect schedule.closures.map(closure => closure.span) == [span(0, 160), span(500, 560)]
  expect schedule.closures[0].bookings.map(booking => booking.job.id) == ["a", "bridge", "b"]
  expect schedule.minutes_closed(0) == 220
}

test "only the minutes that aren't closed yet are needed, each from its own year" {
  new_year = year_span(1).start
  var schedule = LineSchedule(coast(600, [span(0, new_year + 1000)]))
  schedule.add(booked(Job { ..survey("a", 30), deadline: new_year + 1000 }, new_year - 10))
  expect (schedule.minutes_closed(0), schedule.minutes_closed(1)) == (10, 20)

  night = span(new_year - 60, new_year + 120)
  expect [0, 1, 2].map(year => schedule.minutes_needed(night, year)) == [50, 100, 0]
}
