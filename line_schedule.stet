// The closures of one line, and the rules that concern that line alone.
pub module

import ./calendar { Minutes, Span, Time, Year, year_span }
import ./closures { Booking, Closure, clash }
import ./jobs { Job }
import ./network { Line }

pub type LineSchedule { pub readonly line: Line, pub readonly closures: List<Closure> }
  // The closures are in order and apart, so no minute is counted twice.
  claim every j in 0..@closures.size {
    every i in 0..j { @closures[i].span.end < @closures[j].span.start }
  }
  // The line is never closed for longer than its allowance in any year.
  claim every year: Year { closed_during(@closures, year_span(year)) <= @line.allowance }
  claim every closure in @closures {
    every booking in closure.bookings { is_as_requested(booking, @line) }
  }

pub spec fn closed_during(closures: [Closure], period: Span) -> Int {
  closures.sum(closure => closure.span.shared_minutes(period))
}

pub spec fn is_on(job: Job, line: Line) -> Bool {
  job.line == line.name and every section in job.sections { line.sections.has(section) }
}

// The job is on its own line and sections, between its own dates, and inside one window.
pub spec fn is_as_requested(booking: Booking, line: Line) -> Bool {
  is_on(booking.job.value, line)
    and booking.job.not_before <= booking.span.start
    and booking.span.end <= booking.job.deadline
    and any window in line.windows { window.contains(booking.span) }
}

pub spec fn LineSchedule.has(self, booking: Booking) -> Bool {
  any closure in @closures { closure.bookings.has(booking) }
}

pub spec fn LineSchedule.is_open(self, span: Span) -> Bool {
  every closure in @closures { not closure.span.overlaps(span) }
}

// A line is only closed while a job is at work on it.
pub proof fn closed_only_for_work(schedule: LineSchedule, span: Span) {
  claim schedule.is_open(span) == every closure in schedule.closures {
    every booking in closure.bookings { not booking.span.overlaps(span) }
  }
}

pub fn LineSchedule.new(line: Line) -> LineSchedule {
  claim result.line == line and result.closures.is_empty()

  LineSchedule { line, closures: [] }
}

// The bookings that have at least one minute in `span`.
pub fn LineSchedule.at_work(self, span: Span) -> List<Booking> {
  claim every booking: Booking {
    result.has(booking) == (@has(booking) and booking.span.overlaps(span))
  }

  claim result.is_empty() == @is_open(span)

  var found = List<Booking>()
  for closure in @closures {
    if not closure.span.overlaps(span) { continue }
    found.append(closure.bookings.filter(booking => booking.span.overlaps(span)))
  }

  found
}

pub fn LineSchedule.minutes_closed(self, year: Year) -> Int {
  claim result == closed_during(@closures, year_span(year))

  period = year_span(year)
  @closures.sum(closure => closure.span.shared_minutes(period))
}

// How many of this year's minutes it would take to close the line for `span` too. Those in which
// it's closed already are free.
pub fn LineSchedule.minutes_needed(self, span: Span, year: Year) -> Int {
  claim result == open_during(@closures, span, year_span(year))

  period = year_span(year)
  span.shared_minutes(period) - @closures.sum(closure => common_minutes(closure.span, span, period))
}

pub spec fn open_during(closures: [Closure], span: Span, period: Span) -> Int {
  claim result <= span.shared_minutes(period)

  span.shared_minutes(period) - closures.sum(closure => common_minutes(closure.span, span, period))
}

fn common_minutes(a: Span, b: Span, c: Span) -> Minutes {
  max(min(a.end, min(b.end, c.end)) - max(a.start, max(b.start, c.start)), 0)
}

pub spec fn LineSchedule.can_afford(self, span: Span, year: Year) -> Bool {
  closed_during(@closures, year_span(year)) + open_during(@closures, span, year_span(year))
    <= @line.allowance
}

// Closes the line for this booking, in one closure with all those that it touches.
pub fn LineSchedule.add(edit self, booking: Booking) {
  proved require is_as_requested(booking, @line) and not @has(booking)
  proved require every other: Booking {
    if @has(other) { not clash(other, booking) }
  }

  proved require every year: Year { @can_afford(booking.span, year) }
  claim @line == old @line

  // This booking is added, and no other is added, moved or lost.
  claim every other: Booking { @has(other) == ((old self).has(other) or other == booking) }

  claim every span: Span {
    if (old self).is_open(span) and not booking.span.overlaps(span) { @is_open(span) }
  }

  // The allowance only pays for the minutes in which the line would have been open.
  claim every period: Span {
    closed_during(@closures, period)
      == closed_during(old @closures, period) + open_during(old @closures, booking.span, period)
  }

  spec before = @closures
  var shared = Closure(booking), others = List<Closure>()
  for at, closure in replace(edit @closures, []) {
    // The shared closure has only grown as far as the closures that it has taken in.
    invariant shared.span.contains(booking.span)

    invariant every later in before[at..] {
      shared.span.end == booking.span.end or shared.span.end < later.span.start
    }

    invariant every other in others {
      before[..at].has(other) and not other.span.touches(shared.span)
    }

    invariant every other: Booking {
      shared.bookings.has(other)
        == (other == booking or any taken in before[..at] {
          taken.span.touches(booking.span) and taken.bookings.has(other)
        })
    }

    invariant others == before[..at].filter(other => not other.span.touches(booking.span))
    invariant every period: Span {
      closed_during(others, period) + shared.span.shared_minutes(period)
        == closed_during(before[..at], period) + open_during(before[..at], booking.span, period)
    }

    if closure.span.touches(booking.span) {
      shared = shared.joined(closure)
    } else {
      others.push(closure)
    }
  }

  others.push(shared)
  others.sort_by(closure => closure.span.start)
  @closures = others
}
