import ./jobs { JobMinutes }
import ./samples { booked, span, survey }

// A closure of surveys, each given as its start and its length.
fn closure_of(surveys: [(Time, JobMinutes)]) -> Closure {
  singles = surveys.map(((start, minutes)) => Closure(booked(survey("job", minutes), start)))
  var closure = copy singles[0]
  for single in singles[1..] { closure = closure.joined(single) }
  closure
}

fn charged(surveys: [(Time, JobMinutes)]) -> List<Minutes> {
  closure_of(surveys).charges().map(charge => charge.minutes)
}

test "a closure grows to cover the jobs that join it" {
  expect closure_of([(30, 60), (40, 10), (0, 30), (80, 40)]).span == span(0, 120)
}

test "a job that's alone pays for the whole closure" { expect charged([(0, 75)]) == [75] }

test "jobs pay in proportion to their lengths" {
  expect charged([(0, 240), (0, 120)]) == [160, 80]
  expect charged([(0, 60), (60, 120)]) == [60, 120]
}

test "a minute that can't be divided goes to whoever lost most by rounding" {
  expect charged([(0, 10), (0, 5)]) == [7, 3]
  expect charged([(0, 5), (0, 10)]) == [3, 7]
  expect charged([(0, 100), (0, 100), (0, 100)]) == [34, 33, 33]
  expect charged([(0, 1), (0, 1)]) == [1, 0]
}

test "the longest jobs don't overflow the shares" {
  expect charged([(0, 5_000_000_000), (0, 5_000_000_000)]) == [2_500_000_000, 2_500_000_000]
}
