// Shows that the few starts which the search tries are enough. Any other start lies between two
// neighboring corners. If it's free, the job can slide from there to one that the search does try,
// and be no worse off.
part of search

// Whether the rank is free and at least as good as this start, or else the start isn't free.
spec fn Outlook.beats(self, rank: Rank, start: Int) -> Bool {
  if not @is_free(start) { return true }
  rank.jobs_in_the_way == 0
    and rank.minutes_over_allowance == 0
    and (rank.minutes_newly_closed < @newly_closed(start)
      or (rank.minutes_newly_closed == @newly_closed(start) and rank.start <= start))
}

// Whether the list has the four starts at which an end of the job meets an end of the span.
spec fn turns_at(starts: [Int], span: Span, minutes: Int) -> Bool {
  starts.has(span.start)
    and starts.has(span.end)
    and starts.has(span.start - minutes)
    and starts.has(span.end - minutes)
}

// The same, for just those that are inside a range.
spec fn Outlook.has_corners_of(
  self,
  starts: [Int],
  earliest: Int,
  latest: Int,
  span: Span,
) -> Bool {
  (not earliest < span.start < latest or starts.has(span.start))
    and (not earliest < span.end < latest or starts.has(span.end))
    and (not earliest < span.start - @minutes < latest or starts.has(span.start - @minutes))
    and (not earliest < span.end - @minutes < latest or starts.has(span.end - @minutes))
}

spec fn Outlook.has_corners(self, starts: [Int], earliest: Int, latest: Int) -> Bool {
  starts.has(earliest)
    and starts.has(latest)
    and (every span in @closed { @has_corners_of(starts, earliest, latest, span) })
    and (every span in @obstacles { @has_corners_of(starts, earliest, latest, span) })
    and every year: Year { @has_corners_of(starts, earliest, latest, year_span(year)) }
}

// Where the job gets to if it slides later by as much as it overruns the year that it starts in.
spec fn Outlook.first_affordable(self, start: Int) -> Int {
  if not 0 <= start < calendar.end_of_time { return start }
  start + max(@excess(start, year_span(year_of(start))), 0)
}

spec fn has_no_end_between(span: Span, from: Int, to: Int) -> Bool {
  not from < span.start < to and not from < span.end < to
}

// Neither end of the job passes an end of the span, as its start slides from `from` to `to`.
spec fn Outlook.passes_no_end(self, span: Span, from: Int, to: Int) -> Bool {
  has_no_end_between(span, from, to) and has_no_end_between(span, from + @minutes, to + @minutes)
}

spec fn Outlook.has_no_corner(self, from: Int, to: Int) -> Bool {
  (every span in @closed { @passes_no_end(span, from, to) })
    and (every span in @obstacles { @passes_no_end(span, from, to) })
    and every year: Year { @passes_no_end(year_span(year), from, to) }
}

// A rank that beats the starts which the search tries beats every start.
proof fn corners_suffice(
  outlook: Outlook,
  corners: [Int],
  earliest: Time,
  latest: Time,
  best: Rank,
  start: Int,
) {
  require earliest <= start <= latest and latest + outlook.minutes <= calendar.end_of_time
  require outlook.has_corners(corners, earliest, latest)
  require every corner in corners {
    if earliest <= corner <= latest and outlook.first_affordable(corner) <= latest {
      outlook.beats(best, outlook.first_affordable(corner))
    }
  }

  claim outlook.beats(best, start)

  if not outlook.is_free(start) { return }
  if corners.has(start) { return }

  from = last_before(corners, start, earliest)
  to = first_after(corners, start, latest)
  prove outlook.has_no_corner(from, to)

  // So the line is open all the way or closed all the way, under each end of the sliding job.
  stays_open_or_closed(outlook.closed, from, to)
  stays_open_or_closed(outlook.closed, from + outlook.minutes, to + outlook.minutes)
  if open_between(outlook.closed, from, to)
      > open_between(outlook.closed, from + outlook.minutes, to + outlook.minutes) {
    slides_later(outlook, from, start, to)
    prove outlook.first_affordable(to) == to
    prove outlook.beats(best, to)
  } else {
    slides_sooner(outlook, from, start, to)
    prove outlook.beats(best, outlook.first_affordable(from))
  }
}

spec fn last_before(corners: [Int], start: Int, earliest: Int) -> Int {
  claim result == earliest or (corners.has(result) and earliest < result < start)
  claim every corner in corners { not result < corner < start }

  corner = corners.last() else return earliest
  found = last_before(corners[..corners.size - 1], start, earliest)
  if found < corner < start { corner } else { found }
}

spec fn first_after(corners: [Int], start: Int, latest: Int) -> Int {
  claim result == latest or (corners.has(result) and start < result < latest)
  claim every corner in corners { not start < corner < result }

  corner = corners.last() else return latest
  found = first_after(corners[..corners.size - 1], start, latest)
  if start < corner < found { corner } else { found }
}

// The job's start is on an open line and its end on a closed one, so each minute later saves one.
proof fn slides_later(outlook: Outlook, from: Int, start: Int, to: Int) {
  spec closed = outlook.closed
  spec minutes = outlook.minutes

  require from < start < to and outlook.has_no_corner(from, to) and outlook.is_free(start)
  require open_between(closed, from, to) == to - from
  require open_between(closed, from + minutes, to + minutes) == 0

  claim outlook.is_free(to) and outlook.newly_closed(to) < outlook.newly_closed(start)

  prove every year: Year {
    outlook.excess(to, year_span(year)) <= outlook.excess(start, year_span(year))
  }
}

// Otherwise sliding sooner closes no more minutes. It may move some into the year in which the job
// starts, so the job only goes as far as that year can pay for.
proof fn slides_sooner(outlook: Outlook, from: Time, start: Int, to: Time) {
  spec closed = outlook.closed
  spec minutes = outlook.minutes
  spec sooner = outlook.first_affordable(from)

  require from < start < to and outlook.has_no_corner(from, to) and outlook.is_free(start)
  require open_between(closed, from, to) == 0
    or (open_between(closed, from, to) == to - from
      and open_between(closed, from + minutes, to + minutes) == to - from)

  claim from <= sooner <= start and outlook.is_free(sooner)
  claim outlook.newly_closed(sooner) <= outlook.newly_closed(start)

  first_year = year_span(year_of(from))
  sooner_needs_no_more(outlook, from, from, start, to, first_year)
  prove every year: Year { outlook.excess(sooner, year_span(year)) <= 0 } by {
    prove year_span(year).has(from) == (year == year_of(from))
    sooner_needs_no_more(outlook, from, sooner, start, to, year_span(year))
  }
}

proof fn sooner_needs_no_more(
  outlook: Outlook,
  from: Int,
  sooner: Int,
  start: Int,
  to: Int,
  period: Span,
) {
  spec closed = outlook.closed
  spec minutes = outlook.minutes

  require from <= sooner <= start < to and outlook.passes_no_end(period, from, to)
  require open_between(closed, from, to) == 0
    or (open_between(closed, from, to) == to - from
      and open_between(closed, from + minutes, to + minutes) == to - from)

  claim if period.has(from)
      and period.end <= from + minutes
      and open_between(closed, from, to) > 0 {
    outlook.excess(sooner, period) == outlook.excess(from, period) - (sooner - from)
      and outlook.excess(start, period) == outlook.excess(from, period) - (start - from)
  } else {
    outlook.excess(sooner, period) <= outlook.excess(start, period)
  }
}

proof fn stays_open_or_closed(closed: [Span], from: Int, to: Int) {
  require are_apart(closed) and from <= to
  require every span in closed { has_no_end_between(span, from, to) }
  claim open_between(closed, from, to)
    == if closed.any(span => span.has(from)) { 0 } else { to - from }

  if closed.size > 0 { stays_open_or_closed(closed[..closed.size - 1], from, to) }
}

proof fn no_minute_closes_twice(closed: [Span], from: Int, to: Int) {
  about closed_until(closed, from), closed_until(closed, to)

  require are_apart(closed) and from <= to

  claim 0 <= closed_until(closed, to) - closed_until(closed, from) <= to - from

  last = closed.last() else return
  rest = closed[..closed.size - 1]
  no_minute_closes_twice(rest, min(from, last.start), min(to, last.start))
  prove closed_until(rest, to) == closed_until(rest, min(to, last.start))
}
