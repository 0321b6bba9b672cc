// Looks for the best time for a job. This only proposes one, and `Schedule.book` decides, so a
// mistake here can't break a safety rule.
import ./calendar { Span, Time, Year, year_of, year_span }
import ./jobs { Job }
import ./schedule { Schedule }

// How well a start suits the job. Lower is better, and earlier fields count first. The job can be
// booked if the first two are 0.
type Rank {
  jobs_in_the_way: Int,
  minutes_over_allowance: Int,
  minutes_newly_closed: Int,
  start: Time,
}

Rank is Ordered

// Returns the time that adds the fewest minutes to the line's closures, and the earliest if several
// do. If every time has a conflict, it returns the nearest miss. It returns none if no window has
// room for the job between its dates.
pub fn best_span(schedule: Schedule, line: Size, job: Job) -> Span? {
  require line < schedule.lines.size
  spec windows = schedule.lines[line].line.windows
  claim (result is none) == every window in windows { job.minutes_available(window) < job.minutes }
  claim if result is some(span) {
    span.minutes() == job.minutes
      and job.not_before <= span.start
      and span.end <= job.deadline
      and any window in windows { window.contains(span) }
  }

  outlook = Outlook(schedule, line, job)
  best = try schedule.lines[line].line.windows
    .filter(window => job.minutes_available(window) >= job.minutes)
    .map(window => {
      earliest = max(window.start, job.not_before)
      outlook.best_between(earliest, min(window.end, job.deadline) - job.minutes)
    })
    .min()
  Span { start: best.start, end: best.start + job.minutes }
}

// What one job is up against, arranged so that any start can be ranked by a few binary searches.
type Outlook {
  minutes: Int,
  allowance: Int,
  closed: List<Span>,
  closed_totals: List<Int>,  // Item i is the number of minutes in the first i closures.
  obstacle_starts: List<Time>,
  obstacle_ends: List<Time>,
  turning_points: List<Int>,  // The starts at which an end of the job meets an end of any of these.
}

fn Outlook.new(schedule: Schedule, line: Size, job: Job) -> Outlook {
  own = schedule.lines[line]
  closed = own.closures.map(closure => closure.span)
  var closed_totals: List<Int> = [0]
  for i, span in closed { closed_totals.push(closed_totals[i] + span.minutes()) }

  obstacles = find_obstacles(schedule, line, job)
  var turning_points = List<Int>()
  for span in closed + obstacles {
    turning_points.extend([span.start, span.end, span.start - job.minutes, span.end - job.minutes])
  }

  turning_points.sort()
  turning_points.dedup()
  Outlook {
    minutes: job.minutes,
    allowance: own.line.allowance,
    closed,
    closed_totals,
    obstacle_starts: obstacles.map(span => span.start).sorted(),
    obstacle_ends: obstacles.map(span => span.end).sorted(),
    turning_points,
  }
}

// The times of the booked jobs that this one can't run beside.
fn find_obstacles(schedule: Schedule, line: Size, job: Job) -> List<Span> {
  var obstacles = List<Span>()
  for index, other in schedule.lines {
    is_paired = other.line.is_paired_with(schedule.lines[line].line)
    if not is_paired and index != line { continue }
    for closure in other.closures {
      for booking in closure.bookings {
        if is_paired or job.contested_section(booking.job.value) is not none {
          obstacles.push(booking.span)
        }
      }
    }
  }

  obstacles
}

// As the job slides from one turning point or New Year to the next, the same jobs are in its way,
// and the minutes that it needs from each year change steadily. So the best start is at one of
// those points, or where the job has slid just far enough to end a year's overrun.
fn Outlook.best_between(self, earliest: Time, latest: Time) -> Rank {
  require earliest <= latest and latest + @minutes <= calendar.end_of_time
  claim earliest <= result.start <= latest

  first = @turning_points.partition_point(start => start <= earliest)
  var starts: List<Int> = [earliest, latest]
  for start in @turning_points[first..] {
    if start >= latest { break }
    starts.push(start)
  }

  for year in year_of(earliest) + 1..=year_of(latest + @minutes - 1) {
    starts.extend([year_span(year).start - @minutes, year_span(year).start])
  }

  var best = @rank(earliest)
  for start in starts {
    if not earliest <= start <= latest { continue }
    rank = @rank(start)
    if rank < best { best = rank }
    if rank.minutes_over_allowance == 0 { continue }

    span = @span_from(start)
    later = start + @overrun(span, year_of(span.start))
    sooner = start - @overrun(span, year_of(span.end - 1))
    for slid in [later, sooner] {
      if earliest <= slid <= latest { best = min(best, @rank(slid)) }
    }
  }

  best
}

fn Outlook.span_from(self, start: Time) -> Span { Span { start, end: start + @minutes } }

fn Outlook.rank(self, start: Time) -> Rank {
  claim result.start == start

  span = @span_from(start)
  begun = @obstacle_starts.partition_point(time => time < span.end)
  finished = @obstacle_ends.partition_point(time => time <= span.start)
  var over = 0
  for year in year_of(span.start)..=year_of(span.end - 1) { over += @overrun(span, year) }
  Rank {
    jobs_in_the_way: begun - finished,
    minutes_over_allowance: over,
    minutes_newly_closed: @minutes - @closed_between(span.start, span.end),
    start,
  }
}

// How far closing the line for `span` would take one of the span's years over the allowance.
fn Outlook.overrun(self, span: Span, year: Year) -> Int {
  period = year_span(year)
  (start, end) = (max(span.start, period.start), min(span.end, period.end))
  needed = end - start - @closed_between(start, end)
  max(@closed_between(period.start, period.end) + needed - @allowance, 0)
}

fn Outlook.closed_between(self, start: Time, end: Time) -> Int {
  @closed_before(end) - @closed_before(start)
}

fn Outlook.closed_before(self, time: Time) -> Int {
  finished = @closed.partition_point(span => span.end <= time)
  under_way = if @closed.get(finished) is some(span) { max(time - span.start, 0) } else { 0 }
  @closed_totals[finished] + under_way
}
