import ./samples { booked, inland, span, survey, tamping, two_lines }

const coast_line = 0
const inland_line = 1

fn empty_schedule() -> Schedule { Schedule(two_lines(100, [span(0, 1000)])) }

test "a line can't close while its diversion is closed, but can as soon as that opens" {
  var schedule = empty_schedule()
  first = booked(inland(survey("a", 60)), 0)
  expect schedule.book(inland_line, first) == []
  expect schedule.book(coast_line, booked(survey("b", 60), 59)) == [:diversion(first)]
  expect schedule.book(coast_line, booked(survey("b", 60), 60)) == []
}

test "a diversion can't close while it carries another line's trains" {
  var schedule = empty_schedule()
  first = booked(survey("a", 60), 0)
  expect schedule.book(coast_line, first) == []
  expect schedule.book(inland_line, booked(inland(survey("b", 60)), 0)) == [:diversion(first)]
}

test "incompatible jobs share a closure by taking turns, or on different sections" {
  var schedule = empty_schedule()
  first = booked(survey("a", 60), 0)
  expect schedule.book(coast_line, first) == []
  expect schedule.book(coast_line, booked(tamping("b", 30), 59)) == [:incompatible(first, "pier")]
  expect schedule.book(coast_line, booked(tamping("b", 30), 60)) == []
  expect schedule.book(coast_line, booked(Job { ..tamping("c", 30), sections: ["cliff"] }, 0)) == []
  expect schedule.lines[coast_line].closures.map(closure => closure.span) == [span(0, 90)]
}

test "the allowance can be used to its last minute, and a job can still join after that" {
  var schedule = empty_schedule()
  expect schedule.book(coast_line, booked(survey("a", 60), 0)) == []
  expect schedule.book(coast_line, booked(survey("b", 101), 0))
    == [:allowance(Overrun { year: 0, needed: 41, left: 40 })]
  expect schedule.book(coast_line, booked(survey("b", 100), 0)) == []
  expect schedule.book(coast_line, booked(survey("c", 100), 0)) == []
}
