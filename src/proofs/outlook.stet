// Says what an Outlook's numbers mean, and shows that they agree with the schedule's own rules.
part of search

// The nearest time to this one that's in the span, or at its end.
spec fn within(span: Span, time: Int) -> Int { min(max(time, span.start), span.end) }

// How many minutes the line has been closed for by this time.
spec fn closed_until(closed: [Span], time: Int) -> Int {
  opaque
  closed.sum(span => within(span, time) - span.start)
}

spec fn open_between(closed: [Span], start: Int, end: Int) -> Int {
  end - start - (closed_until(closed, end) - closed_until(closed, start))
}

spec fn Outlook.newly_closed(self, start: Int) -> Int {
  open_between(@closed, start, start + @minutes)
}

// How far over the allowance this start would take a period. It's negative if there's time to
// spare.
spec fn Outlook.excess(self, start: Int, period: Span) -> Int {
  closed_until(@closed, period.end)
    - closed_until(@closed, period.start)
    + open_between(@closed, within(period, start), within(period, start + @minutes))
    - @allowance
}

spec fn Outlook.is_clear(self, start: Int) -> Bool {
  every obstacle in @obstacles { obstacle.end <= start or start + @minutes <= obstacle.start }
}

spec fn Outlook.is_affordable(self, start: Int) -> Bool {
  every year: Year { @excess(start, year_span(year)) <= 0 }
}

spec fn Outlook.is_free(self, start: Int) -> Bool { @is_clear(start) and @is_affordable(start) }

// Whether the rank tells the truth about its start.
spec fn Outlook.is_right(self, rank: Rank) -> Bool {
  rank.jobs_in_the_way >= 0
    and rank.minutes_over_allowance >= 0
    and (rank.jobs_in_the_way == 0) == @is_clear(rank.start)
    and (rank.minutes_over_allowance == 0) == @is_affordable(rank.start)
    and rank.minutes_newly_closed == @newly_closed(rank.start)
}

spec fn has_obstacle(bookings: [Booking], is_paired: Bool, job: Job, span: Span) -> Bool {
  any booking in bookings {
    booking.span == span and (is_paired or are_rivals(job, booking.job.value))
  }
}

// Whether `other` has a booking for just this span that keeps the job off its own line.
spec fn obstructs(other: LineSchedule, own: Line, job: Job, span: Span) -> Bool {
  is_paired = other.line.is_paired_with(own)
  (is_paired or other.line.name == own.name)
    and any closure in other.closures { has_obstacle(closure.bookings, is_paired, job, span) }
}

proof fn clear_of_obstacles(schedule: Schedule, line: Size, obstacles: [Span], booking: Booking) {
  require line < schedule.lines.size

  spec own = schedule.lines[line]

  require every span: Span {
    obstacles.has(span)
      == any other in schedule.lines { obstructs(other, own.line, booking.job.value, span) }
  }

  claim schedule.is_clear(line, booking)
    == every obstacle in obstacles { not obstacle.overlaps(booking.span) }

  prove every other in schedule.lines {
    keeps_clear(other, own.line, booking) == every span: Span {
      not obstructs(other, own.line, booking.job.value, span) or not span.overlaps(booking.span)
    }
  } by {
    clear_of_line(other, own.line, booking)
  }

  prove schedule.is_clear(line, booking)
    == every other in schedule.lines { keeps_clear(other, own.line, booking) }
}

spec fn keeps_clear(other: LineSchedule, own: Line, booking: Booking) -> Bool {
  (not other.line.is_paired_with(own) or other.is_open(booking.span))
    and (other.line.name != own.name
      or every rival: Booking { not other.has(rival) or not clash(rival, booking) })
}

proof fn clear_of_line(other: LineSchedule, own: Line, booking: Booking) {
  spec job = booking.job.value
  claim keeps_clear(other, own, booking) == every span: Span {
    not obstructs(other, own, job, span) or not span.overlaps(booking.span)
  }

  prove every closure in other.closures {
    every rival in closure.bookings {
      are_rivals(job, rival.job.value) == are_rivals(rival.job.value, job) and other.has(rival)
    }
  }

  prove every closure in other.closures {
    every rival in closure.bookings {
      if other.line.is_paired_with(own)
          or (other.line.name == own.name and are_rivals(job, rival.job.value)) {
        obstructs(other, own, job, rival.span)
      }
    }
  }
}

// The search and the schedule count the same minutes, though in different ways.
proof fn same_minutes(closures: [Closure], span: Span, period: Span) {
  spec closed = closures.map(closure => closure.span)
  claim closed_during(closures, period)
    == closed_until(closed, period.end) - closed_until(closed, period.start)
  claim open_during(closures, span, period)
    == open_between(closed, within(period, span.start), within(period, span.end))

  if closures.size > 0 { same_minutes(closures[..closures.size - 1], span, period) }
}

proof fn closed_until_splits(closed: [Span], finished: Int, time: Int) {
  require are_apart(closed) and 0 <= finished <= closed.size
  require finished == 0 or closed[finished - 1].end <= time
  require finished == closed.size or time < closed[finished].end
  claim closed_until(closed, time)
    == closed[..finished].sum(span => span.minutes())
      + if finished < closed.size { max(time - closed[finished].start, 0) } else { 0 }

  if closed.size > 0 {
    closed_until_splits(closed[..closed.size - 1], min(finished, closed.size - 1), time)
  }
}

// The obstacles in a span's way are those that have begun by its end, less those that have finished
// by its start.
proof fn counts_obstacles(outlook: Outlook, span: Span, begun: Int, finished: Int) {
  spec starts = outlook.obstacle_starts
  spec ends = outlook.obstacle_ends

  require 0 <= begun <= starts.size and 0 <= finished <= ends.size
  require every i, time in starts { (i < begun) == (time < span.end) }
  require every i, time in ends { (i < finished) == (time <= span.start) }

  claim begun - finished == outlook.obstacles.count(obstacle => obstacle.overlaps(span))

  prove begun == starts.count(time => time < span.end)
  prove finished == ends.count(time => time <= span.start)
  prove begun == outlook.obstacles.count(obstacle => obstacle.start < span.end)
  prove finished == outlook.obstacles.count(obstacle => obstacle.end <= span.start)
}
