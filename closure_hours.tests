import ./samples { booked, inland, span, survey, tamping, two_lines }
import ./schedule { Overrun }

fn one_night() -> Network { two_lines(200, [span(0, 300)]) }

fn outcomes(planned: Plan) -> List<(Text, Outcome)> {
  planned.answers.map(answer => (answer.job.id, answer.outcome))
}

test "the more urgent job gets the last of the allowance" {
  urgent = Job { ..tamping("urgent", 150), deadline: 300 }
  expect outcomes(plan(one_night(), [survey("routine", 100), urgent])) == [
    ("urgent", :granted(span(0, 150))),
    ("routine", :blocked(span(150, 250), [:allowance(Overrun { year: 0, needed: 100, left: 50 })])),
  ]
}

test "a refusal names the job that holds the diversion" {
  first = inland(survey("a", 200))
  expect outcomes(plan(one_night(), [first, survey("b", 150)]))[1]
    == ("b", :blocked(span(0, 150), [:diversion(booked(first, 0))]))
}

test "a job with no window is told the longest that it could have had" {
  var planned = Plan(one_night())
  expect planned.request(Job { ..survey("late", 60), not_before: 250 }) == :no_window(50)
  expect planned.request(Job { ..survey("overdue", 60), deadline: 0 }) == :no_window(0)
  expect planned.request(Job { ..survey("odd", 5), not_before: 99, deadline: 9 }) == :no_window(0)
  expect Plan(two_lines(200, [])).request(survey("a", 60)) == :no_window(0)
}

test "a late request joins a granted closure, and moves nobody" {
  var planned = plan(one_night(), [survey("a", 200)])
  expect planned.request(Job { ..survey("b", 60), deadline: 100 }) == :granted(span(0, 60))
  expect planned.request(Job { ..tamping("c", 60), deadline: 100 }) is :blocked(_, _)
  expect planned.answers[0].outcome == :granted(span(0, 200))
}

fn problem_with(job: Job) -> JobProblem? {
  _ = plan(one_night(), [survey("first", 999), job]) catch InvalidJob(invalid) {
    return invalid.problem
  }

  none
}

test "a job that names something unknown is an error, and not a refusal" {
  job = survey("a", 60)
  expect problem_with(job) is none
  expect problem_with(Job { ..job, id: "first" }) == :repeated_id
  expect problem_with(Job { ..job, line: "branch" }) == :unknown_line("branch")
  expect problem_with(Job { ..job, sections: [] }) == :no_sections
  expect problem_with(Job { ..job, sections: ["pier", "moor"] }) == :unknown_section("moor")
  expect problem_with(Job { ..job, activity: "servey" }) == :unknown_activity("servey")
  expect problem_with(Job { ..job, incompatible: ["tampng"] }) == :unknown_activity("tampng")
}
