// What planners are sent about a schedule: the closure list, each team's bill, and how much of each
// allowance is used.
pub module

import ./calendar { Minutes, Span, Year, year_span }
import ./closures { Charge, Closure, are_fair }
import ./line_schedule { LineSchedule, closed_during }
import ./schedule { Schedule }

pub data ListedClosure { line: Text, span: Span, charges: List<Charge> }

spec fn ListedClosure.shows(self, line: LineSchedule, closure: Closure) -> Bool {
  @line == line.line.name
    and @span == closure.span
    and @charges.map(charge => charge.booking) == closure.bookings
}

spec fn are_apart(list: [ListedClosure]) -> Bool {
  every j in 0..list.size {
    every i in 0..j {
      list[i].line != list[j].line or not list[i].span.touches(list[j].span)
    }
  }
}

spec fn minutes_closed(lines: [LineSchedule]) -> Int {
  lines.sum(line => line.closures.sum(closure => closure.span.minutes()))
}

// Every line's closures, in the order that they start.
pub fn closure_list(schedule: Schedule) -> List<ListedClosure> {
  // The list has all of the schedule's closures, and no others.
  claim every line in schedule.lines {
    every closure in line.closures {
      any listed in result { listed.shows(line, closure) }
    }
  }

  claim every listed in result {
    any line in schedule.lines {
      any closure in line.closures { listed.shows(line, closure) }
    }
  }

  // It's in order, and no minute of a line is listed twice.
  claim every j in 0..result.size {
    every i in 0..j { result[i].span.start <= result[j].span.start }
  }

  claim are_apart(result)
  claim every listed in result { are_fair(listed.charges, listed.span.minutes()) }
  claim result.sum(listed => listed.span.minutes()) == minutes_closed(schedule.lines)

  var list = List<ListedClosure>()
  for line in schedule.lines {
    for closure in line.closures {
      list.push(ListedClosure {
        line: line.line.name,
        span: closure.span,
        charges: closure.charges(),
      })
    }
  }

  list.sort_by(listed => listed.span.start)
  list
}

pub data TeamTotal { team: Text, minutes: Int }

spec fn charged_to(team: Text, charges: [Charge]) -> Int {
  charges.sum(charge => if charge.booking.job.team == team { charge.minutes } else { 0 })
}

spec fn bill(team: Text, list: [ListedClosure]) -> Int {
  list.sum(listed => charged_to(team, listed.charges))
}

spec fn takes_part(team: Text, charges: [Charge]) -> Bool {
  any charge in charges { charge.booking.job.team == team }
}

// The minutes charged to each team that has a job in the schedule, in order of their names.
pub fn team_totals(schedule: Schedule) -> List<TeamTotal> {
  // The minutes charged to teams add up exactly to the minutes closed.
  claim result.sum(total => total.minutes) == minutes_closed(schedule.lines)

  // A team pays what the closure list charges its own jobs, and nothing else.
  claim every total in result { total.minutes == bill(total.team, closure_list(schedule)) }

  // Each team that's in the closure list has one row, and no other team has any.
  claim every team: Text {
    result.any(total => total.team == team)
      == any listed in closure_list(schedule) { takes_part(team, listed.charges) }
  }

  claim result.all_distinct(total => total.team)

  list = closure_list(schedule)
  var totals = Map<Text, Int>()
  for at, closure in list {
    invariant totals.values().sum() == list[..at].sum(listed => listed.span.minutes())
    invariant every team: Text { (totals.get(team) else 0) == bill(team, list[..at]) }
    invariant every team: Text {
      totals.has(team) == any listed in list[..at] { takes_part(team, listed.charges) }
    }

    spec before = totals.values().sum()
    for i, charge in closure.charges {
      invariant totals.values().sum() == before + closure.charges[..i].sum(done => done.minutes)
      invariant every team: Text {
        (totals.get(team) else 0) == bill(team, list[..at]) + charged_to(team, closure.charges[..i])
      }

      invariant every team: Text {
        totals.has(team)
          == (takes_part(team, closure.charges[..i])
            or any listed in list[..at] { takes_part(team, listed.charges) })
      }

      totals.get_or_insert(charge.booking.job.team, 0) += charge.minutes
    }
  }

  totals.map((team, minutes) => TeamTotal { team, minutes }).sorted_by(total => total.team[..])
}

pub data Usage { line: Text, year: Year, minutes_closed: Int, allowance: Minutes }

spec fn has_row(rows: [Usage], line: LineSchedule, year: Year) -> Bool {
  any usage in rows { usage.line == line.line.name and usage.year == year }
}

spec fn has_every_year(rows: [Usage], line: LineSchedule) -> Bool {
  every year: Year { line.is_open(year_span(year)) or has_row(rows, line, year) }
}

// A row for each line and each year in which it closes.
pub fn allowance_usage(schedule: Schedule) -> List<Usage> {
  // Each row is right, and within the allowance that the network gives its line.
  claim every usage in result {
    usage.minutes_closed <= usage.allowance and any line in schedule.lines {
      line.line.name == usage.line
        and line.line.allowance == usage.allowance
        and closed_during(line.closures, year_span(usage.year)) == usage.minutes_closed
    }
  }

  // No year in which a line closes is left out.
  claim every line in schedule.lines { has_every_year(result, line) }

  var rows = List<Usage>()
  for at, line in schedule.lines {
    invariant every done in schedule.lines[..at] { has_every_year(rows, done) }

    var years = line.closures.flat_map(closure => closure.span.years())
    years.dedup()
    prove every year: Year { line.is_open(year_span(year)) or years.has(year) }
    for year in years {
      invariant every done in schedule.lines[..at] { has_every_year(rows, done) }

      rows.push(Usage {
        line: line.line.name,
        year,
        minutes_closed: line.minutes_closed(year),
        allowance: line.line.allowance,
      })
    }
  }

  rows
}
