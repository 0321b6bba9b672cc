// What planners are sent about a schedule: the closure list, each team's bill, and how much of each
// allowance is used.
import ./calendar { Minutes, Span, Year, year_span }
import ./closures { Charge, Closure, are_fair }
import ./line_schedule { LineSchedule, closed_during }
import ./schedule { Schedule }

pub data ListedClosure { line: Text, span: Span, charges: List<Charge> }

spec fn ListedClosure.shows(self, line: LineSchedule, closure: Closure) -> Bool {
  @line == line.line.name
    and @span == closure.span
    and @charges.map(charge => charge.booking) == closure.bookings
}

spec fn are_apart(list: [ListedClosure]) -> Bool {
  every j in 0..list.size {
    every i in 0..j {
      list[i].line != list[j].line or not list[i].span.touches(list[j].span)
    }
  }
}

spec fn minutes_closed(lines: [LineSchedule]) -> Int {
  lines.sum(line => line.closures.sum(closure => closure.span.minutes()))
}

// Every line's closures, in the order that they start.
pub fn closure_list(schedule: Schedule) -> List<ListedClosure> {
  // The list has all of the schedule's closures, and no others.
  claim every line in schedule.lines {
    every closure in line.closures {
      any listed in result { listed.shows(line, closure) }
    }
  }

  claim every listed in result {
    any line in schedule.lines {
      any closure in line.closures { listed.shows(line, closure) }
    }
  }

  // It's in order, and no minute of a line is listed twice.
  claim every j in 0..result.size {
    every i in 0..j { result[i].span.start <= result[j].span.start }
  }

  claim are_apart(result)
  claim every listed in result { are_fair(listed.charges, listed.span.minutes()) }
  claim result.sum(listed => listed.span.minutes()) == minutes_closed(schedule.lines)

  var list = List<ListedClosure>()
  for line in schedule.lines {
    for closure in line.closures {
      list.push(ListedClosure {
        line: line.line.name,
        span: closure.span,
        charges: closure.charges(),
      })
    }
  }

  list.sort_by(listed => listed.span.start)
  list
}

pub data TeamTotal { team: Text, minutes: Int }

// The minutes charged to each team that has a job in the schedule, in order of their names.
pub fn team_totals(schedule: Schedule) -> List<TeamTotal> {
  // The minutes charged to teams add up exactly to the minutes closed.
  claim result.sum(total => total.minutes) == minutes_closed(schedule.lines)

  list = closure_list(schedule)
  var totals = Map<Text, Int>()
  for at, closure in list {
    invariant totals.values().sum() == list[..at].sum(listed => listed.span.minutes())

    spec before = totals.values().sum()
    for i, charge in closure.charges {
      invariant totals.values().sum() == before + closure.charges[..i].sum(done => done.minutes)

      totals.get_or_insert(charge.booking.job.team, 0) += charge.minutes
    }
  }

  totals.map((team, minutes) => TeamTotal { team, minutes }).sorted_by(total => total.team[..])
}

pub data Usage { line: Text, year: Year, minutes_closed: Int, allowance: Minutes }

// A row for each line and each year in which it closes.
pub fn allowance_usage(schedule: Schedule) -> List<Usage> {
  // Each row is right, and within the allowance that the network gives its line.
  claim every usage in result {
    usage.minutes_closed <= usage.allowance and any line in schedule.lines {
      line.line.name == usage.line
        and line.line.allowance == usage.allowance
        and closed_during(line.closures, year_span(usage.year)) == usage.minutes_closed
    }
  }

  var rows = List<Usage>()
  for line in schedule.lines {
    var years = line.closures.flat_map(closure => closure.span.years())
    years.dedup()
    for year in years {
      rows.push(Usage {
        line: line.line.name,
        year,
        minutes_closed: line.minutes_closed(year),
        allowance: line.line.allowance,
      })
    }
  }

  rows
}
