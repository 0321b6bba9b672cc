// Looks for the best time for a job. This only proposes one, and `Schedule.book` decides, so a
// mistake here can't break a safety rule. The proof that no better time is missed is in its parts.
part proofs/outlook, proofs/sliding

import ../calendar { Minutes, Span, Time, Year, are_apart, year_of, year_span }
import ../closures { Booking, Closure, clash }
import ../jobs { Job, JobMinutes, are_rivals }
import ../line_schedule { LineSchedule, closed_during, open_during }
import ../network { Line }
import ../schedule { Schedule }

// How well a start suits the job. Lower is better, and earlier fields count first. The job can be
// booked if the first two are 0.
type Rank {
  jobs_in_the_way: Int,
  minutes_over_allowance: Int,
  minutes_newly_closed: Int,
  start: Time,
}

Rank is Ordered

// Whether `a` would close the line for fewer extra minutes than `b`, or for as many and no later.
pub spec fn is_no_worse(line: LineSchedule, a: Span, b: Span) -> Bool {
  extra_for_a = open_during(line.closures, a, a)
  extra_for_b = open_during(line.closures, b, b)
  extra_for_a < extra_for_b or (extra_for_a == extra_for_b and a.start <= b.start)
}

// Returns the time that adds the fewest minutes to the line's closures, and the earliest if several
// do. If every time has a conflict, it returns the nearest miss. It returns none if no window has
// room for the job between its dates.
pub fn best_span(schedule: Schedule, line: Size, job: Job) -> Span? {
  require line < schedule.lines.size
  spec windows = schedule.lines[line].line.windows
  claim (result is none) == every window in windows { job.minutes_available(window) < job.minutes }
  claim if result is some(span) {
    span.minutes() == job.minutes
      and job.not_before <= span.start
      and span.end <= job.deadline
      and any window in windows { window.contains(span) }
  }

  // If the job fits anywhere, then it fits at the time that's returned, and at no better one.
  claim every span: Span {
    if schedule.fits(line, job, span) {
      result is some(best)
        and schedule.fits(line, job, best)
        and is_no_worse(schedule.lines[line], best, span)
    }
  }

  outlook = Outlook(schedule, line, job)
  var found: Rank? = none
  for at, window in schedule.lines[line].line.windows {
    invariant (found is none)
      == every done in windows[..at] { job.minutes_available(done) < job.minutes }
    invariant if found is some(best) {
      outlook.is_right(best)
        and job.not_before <= best.start
        and best.start + job.minutes <= job.deadline
        and (any done in windows[..at] {
          done.start <= best.start and best.start + job.minutes <= done.end
        })
    }

    invariant every span: Span {
      if schedule.fits(line, job, span) and (any done in windows[..at] { done.contains(span) }) {
        found is some(best) and outlook.beats(best, span.start)
      }
    }

    if job.minutes_available(window) < job.minutes { continue }
    earliest = max(window.start, job.not_before)
    if found is some(rank) and outlook.is_final(rank, earliest) { break }
    rank = outlook.best_between(earliest, min(window.end, job.deadline) - job.minutes)
    found = min(found else rank, rank)
  }

  best = try found
  Span { start: best.start, end: best.start + job.minutes }
}

// What one job is up against, arranged so that any start can be ranked by a few binary searches.
type Outlook {
  minutes: JobMinutes,
  allowance: Minutes,
  closed: List<Span>,
  closed_totals: List<Int>,  // Item i is the number of minutes in the first i closures.
  obstacles: ProofOnly<List<Span>>,
  obstacle_starts: List<Time>,
  obstacle_ends: List<Time>,
  turning_points: List<Int>,  // The starts at which an end of the job meets an end of any of these.
}
  claim are_apart(@closed)
  claim @closed_totals.size == @closed.size + 1
    and every i, total in @closed_totals { total == @closed[..i].sum(span => span.minutes()) }
  claim every year: Year {
    closed_until(@closed, year_span(year).end) - closed_until(@closed, year_span(year).start)
      <= @allowance
  }
  claim @turning_points.is_sorted()
  claim every span in @closed { turns_at(@turning_points, span, @minutes) }
  claim every span in @obstacles { turns_at(@turning_points, span, @minutes) }
  claim @obstacle_starts.is_sorted() and @obstacle_ends.is_sorted()
  claim is_permutation(@obstacle_starts, @obstacles.map(span => span.start))
  claim is_permutation(@obstacle_ends, @obstacles.map(span => span.end))

fn Outlook.new(schedule: Schedule, line: Size, job: Job) -> Outlook {
  require line < schedule.lines.size
  claim result.minutes == job.minutes

  // It agrees with the schedule on where there's room for the job, and on what that would cost.
  claim every booking: Booking {
    if booking.job.value == job {
      result.is_free(booking.span.start) == schedule.has_room(line, booking)
        and result.newly_closed(booking.span.start)
          == open_during(schedule.lines[line].closures, booking.span, booking.span)
    }
  }

  own = schedule.lines[line]
  closed = own.closures.map(closure => closure.span)
  var closed_totals: List<Int> = [0]
  for i, span in closed {
    invariant closed_totals.size == i + 1
      and every n, total in closed_totals { total == closed[..n].sum(done => done.minutes()) }

    closed_totals.push(closed_totals[i] + span.minutes())
  }

  obstacles = find_obstacles(schedule, line, job)
  var turning_points = List<Int>()
  spans = closed + obstacles
  for at, span in spans {
    invariant every done in spans[..at] { turns_at(turning_points, done, job.minutes) }

    turning_points.extend([span.start, span.end, span.start - job.minutes, span.end - job.minutes])
  }

  turning_points.sort()
  turning_points.dedup()
  prove every year: Year {
    closed_until(closed, year_span(year).end) - closed_until(closed, year_span(year).start)
      <= own.line.allowance
  } by {
    same_minutes(own.closures, year_span(year), year_span(year))
  }

  outlook = Outlook {
    minutes: job.minutes,
    allowance: own.line.allowance,
    closed,
    closed_totals,
    obstacles: proof_only(obstacles),
    obstacle_starts: obstacles.map(span => span.start).sorted(),
    obstacle_ends: obstacles.map(span => span.end).sorted(),
    turning_points,
  }

  prove every booking: Booking {
    if booking.job.value == job {
      outlook.is_free(booking.span.start) == schedule.has_room(line, booking)
        and outlook.newly_closed(booking.span.start)
          == open_during(own.closures, booking.span, booking.span)
    }
  } by {
    clear_of_obstacles(schedule, line, obstacles, booking)
    same_minutes(own.closures, booking.span, booking.span)
    prove every year: Year {
      (outlook.excess(booking.span.start, year_span(year)) <= 0)
        == own.can_afford(booking.span, year)
    } by {
      same_minutes(own.closures, booking.span, year_span(year))
    }
  }

  outlook
}

// The times of the booked jobs that this one can't run beside.
fn find_obstacles(schedule: Schedule, line: Size, job: Job) -> List<Span> {
  require line < schedule.lines.size
  spec own = schedule.lines[line].line
  claim every span: Span {
    result.has(span) == any other in schedule.lines { obstructs(other, own, job, span) }
  }

  var obstacles = List<Span>()
  for index, other in schedule.lines {
    invariant every span: Span {
      obstacles.has(span) == any done in schedule.lines[..index] { obstructs(done, own, job, span) }
    }

    is_paired = other.line.is_paired_with(schedule.lines[line].line)
    if not is_paired and index != line { continue }
    spec before = obstacles
    for at, closure in other.closures {
      invariant every span: Span {
        obstacles.has(span)
          == (before.has(span) or any done in other.closures[..at] {
            has_obstacle(done.bookings, is_paired, job, span)
          })
      }

      spec earlier = obstacles
      for i, booking in closure.bookings {
        invariant every span: Span {
          obstacles.has(span)
            == (earlier.has(span) or has_obstacle(closure.bookings[..i], is_paired, job, span))
        }

        if is_paired or job.contested_section(booking.job.value) is not none {
          obstacles.push(booking.span)
        }
      }
    }
  }

  obstacles
}

// Whether the search can stop. Once the line's last closure is over there's nothing left to share,
// so no later start can do better than a free one that has been found already.
fn Outlook.is_final(self, best: Rank, next_start: Time) -> Bool {
  claim if result and @is_right(best) and best.start <= next_start {
    every start: Time { start < next_start or @beats(best, start) }
  }

  prove every start: Time {
    if (@closed.last()?.end else 0) <= start { @newly_closed(start) == @minutes }
  }

  best.jobs_in_the_way == 0
    and best.minutes_over_allowance == 0
    and (@closed.last()?.end else 0) <= next_start
}

// Goes a year at a time, since a window and a deadline may both be open-ended.
fn Outlook.best_between(self, earliest: Time, latest: Time) -> Rank {
  require earliest <= latest and latest + @minutes <= calendar.end_of_time
  claim earliest <= result.start <= latest and @is_right(result)
  claim every start in earliest..=latest { @beats(result, start) }

  var to = min(latest, year_span(year_of(earliest)).end)
  var best = @best_near_corners(earliest, to)
  while to < latest and not @is_final(best, to) {
    invariant earliest <= best.start <= to <= latest and @is_right(best)

    // Nothing in the years so far is better, and `is_final` says when the rest can't be.
    invariant every start in earliest..=to { @beats(best, start) }

    from = to
    to = min(latest, year_span(year_of(from)).end)
    best = min(best, @best_near_corners(from, to))
  }

  best
}

// As the job slides from one turning point or New Year to the next, the same jobs are in its way,
// and the minutes that it needs from each year change steadily. So the best start is at one of
// those points, or where the job has slid just far enough to end a year's overrun.
fn Outlook.best_near_corners(self, earliest: Time, latest: Time) -> Rank {
  require earliest <= latest and latest + @minutes <= calendar.end_of_time
  claim earliest <= result.start <= latest and @is_right(result)
  claim every start in earliest..=latest { @beats(result, start) }

  corners = @corners(earliest, latest)
  var best = @rank(earliest)
  for at, start in corners {
    invariant earliest <= best.start <= latest and @is_right(best)
    invariant every done in corners[..at] {
      if earliest <= done <= latest and @first_affordable(done) <= latest {
        @beats(best, @first_affordable(done))
      }
    }

    if not earliest <= start <= latest { continue }
    rank = @rank(start)
    if rank < best { best = rank }
    if rank.minutes_over_allowance == 0 { continue }

    span = @span_from(start)
    later = start + @overrun(span, year_of(span.start))
    sooner = start - @overrun(span, year_of(span.end - 1))
    spec before = best
    for i, slid in [later, sooner] {
      invariant every other: Int {
        if @beats(before, other) { @beats(best, other) }
      }

      invariant if i > 0 and later <= latest { @beats(best, later) }

      if earliest <= slid <= latest { best = min(best, @rank(slid)) }
    }
  }

  prove every start in earliest..=latest { @beats(best, start) } by {
    corners_suffice(self, corners, earliest, latest, best, start)
  }

  best
}

// The ends of a range of starts, and the starts in it that are turning points or put an end of the
// job at New Year. Those for New Year may also be outside the range.
fn Outlook.corners(self, earliest: Time, latest: Time) -> List<Int> {
  require earliest <= latest and latest + @minutes <= calendar.end_of_time
  claim @has_corners(result, earliest, latest)

  first = @turning_points.partition_point(start => start <= earliest)
  var starts: List<Int> = [earliest, latest]
  for start in @turning_points[first..] {
    if start >= latest { break }
    starts.push(start)
  }

  prove every start in @turning_points {
    if earliest < start < latest { starts.has(start) }
  }

  (first_year, last_year) = (year_of(earliest), year_of(latest + @minutes - 1))
  for year in first_year + 1..last_year + 1 {
    invariant every done in first_year + 1..year {
      starts.has(year_span(done).start - @minutes) and starts.has(year_span(done).start)
    }

    starts.extend([year_span(year).start - @minutes, year_span(year).start])
  }

  prove every year: Year { @has_corners_of(starts, earliest, latest, year_span(year)) }

  starts
}

fn Outlook.span_from(self, start: Time) -> Span { Span { start, end: start + @minutes } }

fn Outlook.rank(self, start: Time) -> Rank {
  claim result.start == start and @is_right(result)

  span = @span_from(start)
  begun = @obstacle_starts.partition_point(time => time < span.end)
  finished = @obstacle_ends.partition_point(time => time <= span.start)
  proof counts_obstacles(self, span, begun, finished)
  var over = 0
  (first, last) = (year_of(span.start), year_of(span.end - 1))
  for year in first..last + 1 {
    invariant over >= 0
      and (over == 0) == every done in first..year { @excess(start, year_span(done)) <= 0 }

    over += @overrun(span, year)
  }

  prove every year: Year {
    first <= year <= last or @excess(start, year_span(year)) <= 0
  }

  Rank {
    jobs_in_the_way: begun - finished,
    minutes_over_allowance: over,
    minutes_newly_closed: @minutes - @closed_between(span.start, span.end),
    start,
  }
}

// How far closing the line for `span` would take one of the span's years over the allowance.
fn Outlook.overrun(self, span: Span, year: Year) -> Int {
  claim if span.minutes() == @minutes and span.overlaps(year_span(year)) {
    result == max(@excess(span.start, year_span(year)), 0)
  }

  period = year_span(year)
  (start, end) = (max(span.start, period.start), min(span.end, period.end))
  needed = end - start - @closed_between(start, end)
  max(@closed_between(period.start, period.end) + needed - @allowance, 0)
}

fn Outlook.closed_between(self, start: Time, end: Time) -> Int {
  claim result == closed_until(@closed, end) - closed_until(@closed, start)

  @closed_before(end) - @closed_before(start)
}

fn Outlook.closed_before(self, time: Time) -> Int {
  claim result == closed_until(@closed, time)

  finished = @closed.partition_point(span => span.end <= time)
  proof closed_until_splits(@closed, finished, time)
  under_way = if @closed.get(finished) is some(span) { max(time - span.start, 0) } else { 0 }
  @closed_totals[finished] + under_way
}
