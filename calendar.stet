// Times to the minute, spans of time and calendar years, all on one clock that never changes.
pub module

import time

const minutes_per_day = 24 * 60
const days_per_400_years = 146_097
const days_before_1970 = 719_528

// The years are those that a date can be written in, 0 to 9999.
pub const end_of_time = 25 * days_per_400_years * minutes_per_day

pub type Year = Int where 0 <= it <= 9999

// A length of time.
pub type Minutes = Int where 0 <= it <= end_of_time

// A point in time, as the number of minutes since the year 0 began.
pub type Time = Int where 0 <= it <= end_of_time

// The minutes from `start` up to `end`. Spans that are back to back have no minute in common.
pub data Span { start: Time, end: Time } where start < end, "must end after it starts"

pub fn Span.minutes(self) -> Minutes { @end - @start }

pub spec fn Span.has(self, minute: Int) -> Bool { @start <= minute < @end }

pub fn Span.contains(self, other: Span) -> Bool {
  claim result == (@has(other.start) and @has(other.end - 1))

  @start <= other.start and other.end <= @end
}

pub fn Span.overlaps(self, other: Span) -> Bool {
  // Spans overlap exactly when they have a minute in common.
  claim result == any minute: Time { @has(minute) and other.has(minute) }

  @start < other.end and other.start < @end
}

// Whether the spans overlap or are back to back, so that together they make one span.
pub fn Span.touches(self, other: Span) -> Bool { @start <= other.end and other.start <= @end }

// The shortest span that contains both.
pub fn Span.joined(self, other: Span) -> Span {
  Span { start: min(@start, other.start), end: max(@end, other.end) }
}

pub fn Span.shared_minutes(self, other: Span) -> Minutes {
  max(min(@end, other.end) - max(@start, other.start), 0)
}

// The claims about allowances measure with `shared_minutes`, so this shows that it counts right.
pub proof fn shared_minutes_are_counted(a: Span, b: Span) {
  decreases a.end
  claim a.shared_minutes(b) == range_list(a.start, a.end).count(minute => b.has(minute))

  if a.minutes() > 1 {
    shared_minutes_are_counted(Span { start: a.start, end: a.end - 1 }, b)
  }
}

// The years that have at least one of this span's minutes.
pub fn Span.years(self) -> List<Year> {
  claim every year: Year { result.has(year) == @overlaps(year_span(year)) }

  var years = List<Year>()
  for year in year_of(@start)..year_of(@end - 1) + 1 { years.push(year) }
  years
}

fn year_start(year: Int) -> Time {
  require 0 <= year <= 10_000

  leap_days = (year + 3) / 4 - (year + 99) / 100 + (year + 399) / 400
  (365 * year + leap_days) * minutes_per_day
}

pub fn year_span(year: Year) -> Span { Span { start: year_start(year), end: year_start(year + 1) } }

pub fn year_of(minute: Time) -> Year {
  require minute < end_of_time
  claim year_start(result) <= minute < year_start(result + 1)

  // Going by the length of an average year is off by at most one.
  guess = minute / minutes_per_day * 400 / days_per_400_years
  if minute < year_start(guess) { return guess - 1 }
  if minute >= year_start(guess + 1) { return guess + 1 }
  guess
}

// Reads a time such as "2027-03-06 23:30".
pub fn parse_time(text: Str) -> Time? {
  (date_text, some(clock_text)) = text.cut(' ') else return none
  if clock_text.size != "HH:MM".size { return none }
  date = try time.Date.parse(date_text)
  clock = try time.TimeOfDay.parse(clock_text)
  (date.day_number() + days_before_1970) * minutes_per_day + Int(clock.hour) * 60 + clock.minute
}

// Writes a time as `parse_time` reads it.
pub fn format_time(minute: Time) -> Text {
  if minute == end_of_time { return "9999-12-31 24:00" }  // There's no date for the next day.

  date = time.Date.from_day_number(minute / minutes_per_day - days_before_1970)
  of_day = minute % minutes_per_day
  "{date} {(of_day / 60).zero_pad(2)}:{(of_day % 60).zero_pad(2)}"
}

pub spec fn covers(spans: [Span], minute: Int) -> Bool {
  any span in spans { span.has(minute) }
}

// The spans are in order, with at least a minute between each and the next.
pub spec fn are_apart(spans: [Span]) -> Bool {
  every j in 0..spans.size {
    every i in 0..j { spans[i].end < spans[j].start }
  }
}

// The planner looks for one window that holds a whole job. This shows that it loses nothing by
// that.
pub proof fn one_span_is_enough(spans: [Span], wanted: Span) {
  require are_apart(spans)
  claim (any span in spans { span.contains(wanted) })
    == every minute: Time { not wanted.has(minute) or covers(spans, minute) }
}

// Puts spans in order, and joins those that touch.
pub fn join_spans(spans: [Span]) -> List<Span> {
  // No minute is added or lost.
  claim every minute: Time { covers(result, minute) == covers(spans, minute) }
  claim are_apart(result)

  in_order = spans.sorted_by(span => span.start)
  var joined = List<Span>()
  for at, span in in_order {
    invariant every minute: Time { covers(joined, minute) == covers(in_order[..at], minute) }
    invariant every done in joined {
      every later in in_order[at..] { done.start <= later.start }
    }

    if joined.last() is some(last) and last.touches(span) {
      joined[joined.size - 1] = last.joined(span)
    } else {
      joined.push(span)
    }
  }

  joined
}
