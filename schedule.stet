// The closures of the whole network. A job only gets into it through `Schedule.book`, which turns
// it away if it's in conflict with what's there.
pub module

import ./calendar { Span, Year, year_span }
import ./closures { Booking, clash }
import ./jobs { Job }
import ./line_schedule { LineSchedule, closed_during, is_as_requested, open_during }
import ./network { Network }

pub type Schedule { pub readonly network: Network, pub readonly lines: List<LineSchedule> }
  claim @lines.map(schedule => schedule.line) == @network.lines
  // A line and its diversion are never closed together.
  claim every diverted in @lines {
    every diversion in @lines {
      if diverted.line.diversion == diversion.line.name {
        every closure in diverted.closures { diversion.is_open(closure.span) }
      }
    }
  }

// Incompatible jobs never share a section at the same time, whichever closures they're in.
pub proof fn rivals_never_meet(schedule: Schedule, a: Booking, b: Booking) {
  require schedule.has(a) and schedule.has(b) and a != b
  claim not clash(a, b)
}

// Something that keeps a job from being done at a certain time.
pub type Conflict =
  | diversion(Booking)                    // It closes this line's diversion, or diverts over it.
  | incompatible(Booking, section: Text)  // It's at work on a section that the job needs.
  | allowance(Overrun)

// The job would close the line for `needed` more minutes in a year that only has `left`.
pub data Overrun { year: Year, needed: Int, left: Int }

pub fn Schedule.new(network: Network) -> Schedule {
  claim result.network == network
  claim every line in result.lines { line.closures.is_empty() }

  Schedule { network, lines: network.lines.map(line => LineSchedule(line)) }
}

pub spec fn Schedule.has(self, booking: Booking) -> Bool {
  any line in @lines { line.has(booking) }
}

// Whether the booking can be added to the line with this index, and break no rule.
pub spec fn Schedule.has_room(self, line: Size, booking: Booking) -> Bool {
  require line < @lines.size

  @is_clear(line, booking) and every year: Year { @lines[line].can_afford(booking.span, year) }
}

// Whether the job could be done at this time, beside all that's booked.
pub spec fn Schedule.fits(self, line: Size, job: Job, span: Span) -> Bool {
  require line < @lines.size

  if span.minutes() != job.minutes { return false }
  booking = Booking { job: Frozen.of(job), span }
  is_as_requested(booking, @lines[line].line) and @has_room(line, booking)
}

// Whether it would meet no rival on its own line, and no closure on a line that's paired with that.
pub spec fn Schedule.is_clear(self, line: Size, booking: Booking) -> Bool {
  require line < @lines.size

  own = @lines[line]
  (every other: Booking {
    if own.has(other) { not clash(other, booking) }
  })
    and every paired in @lines {
      if paired.line.is_paired_with(own.line) { paired.is_open(booking.span) }
    }
}

pub spec fn Schedule.is_real(self, conflict: Conflict, line: Size, booking: Booking) -> Bool {
  require line < @lines.size

  own = @lines[line]
  match conflict {
    :diversion(other) => other.span.overlaps(booking.span) and any paired in @lines {
      paired.has(other)
        and (own.line.diversion == paired.line.name or paired.line.diversion == own.line.name)
    }
    :incompatible(other, section) => own.has(other)
      and clash(other, booking)
      and other.job.sections.has(section)
      and booking.job.sections.has(section)
    :allowance(overrun) => overrun.needed > overrun.left
      and overrun.needed == open_during(own.closures, booking.span, year_span(overrun.year))
      and overrun.left == own.line.allowance - closed_during(own.closures, year_span(overrun.year))
  }
}

// The list leaves out nothing that's in the booking's way.
pub spec fn Schedule.names_all(self, conflicts: [Conflict], line: Size, booking: Booking) -> Bool {
  require line < @lines.size

  every conflict: Conflict {
    if @is_real(conflict, line, booking) { names(conflicts, conflict) }
  }
}

// A rival is only named once, however many sections it's in the way on.
spec fn names(conflicts: [Conflict], conflict: Conflict) -> Bool {
  match conflict {
    :incompatible(rival, _) => any named in conflicts {
      named is :incompatible(other, _) and other == rival
    }
    :diversion(_) | :allowance(_) => conflicts.has(conflict)
  }
}

// Adds the booking to the line with this index, or else returns all that stands in its way.
pub fn Schedule.book(edit self, line: Size, booking: Booking) -> List<Conflict> {
  require line < @lines.size
  proved require is_as_requested(booking, @lines[line].line) and not @has(booking)
  claim @network == old @network

  // It's booked exactly when that breaks no rule, and no other booking is ever moved or lost.
  claim result.is_empty() == (old self).has_room(line, booking)
  claim every other: Booking {
    @has(other) == ((old self).has(other) or (result.is_empty() and other == booking))
  }

  // A refusal changes nothing, and names just the conflicts that are real.
  claim result.is_empty() or self == old self
  claim every conflict in result { (old self).is_real(conflict, line, booking) }
  claim (old self).names_all(result, line, booking)

  conflicts = @diversion_conflicts(line, booking)
    + @section_conflicts(line, booking)
    + @allowance_conflicts(line, booking)
  if conflicts.is_empty() {
    spec before = @lines
    @lines[line].add(booking)
    prove every i, paired in @lines {
      if paired.line.is_paired_with(before[line].line) {
        i != line and every closure in paired.closures {
          before[line].is_open(closure.span) and @lines[line].is_open(closure.span)
        }
      }
    }
  }

  conflicts
}

fn Schedule.diversion_conflicts(self, line: Size, booking: Booking) -> List<Conflict> {
  require line < @lines.size
  claim every conflict in result { @is_real(conflict, line, booking) }
  claim every conflict: Conflict {
    if conflict is :diversion(_) and @is_real(conflict, line, booking) { names(result, conflict) }
  }

  claim result.is_empty() == every paired in @lines {
    if paired.line.is_paired_with(@lines[line].line) { paired.is_open(booking.span) }
  }

  var conflicts = List<Conflict>()
  for at, paired in @lines {
    invariant every done in @lines[..at] {
      every other: Booking {
        if done.line.is_paired_with(@lines[line].line)
            and done.has(other)
            and other.span.overlaps(booking.span) {
          conflicts.has(:diversion(other))
        }
      }
    }

    if not paired.line.is_paired_with(@lines[line].line) { continue }
    for other in paired.at_work(booking.span) { conflicts.push(:diversion(other)) }
  }

  conflicts
}

fn Schedule.section_conflicts(self, line: Size, booking: Booking) -> List<Conflict> {
  require line < @lines.size
  claim every conflict in result { @is_real(conflict, line, booking) }
  claim every conflict: Conflict {
    if conflict is :incompatible(_, _) and @is_real(conflict, line, booking) {
      names(result, conflict)
    }
  }

  claim result.is_empty() == every other: Booking {
    if @lines[line].has(other) { not clash(other, booking) }
  }

  var conflicts = List<Conflict>()
  at_work = @lines[line].at_work(booking.span)
  for at, other in at_work {
    invariant conflicts.is_empty() == every earlier in at_work[..at] { not clash(earlier, booking) }
    invariant every earlier in at_work[..at] {
      if clash(earlier, booking) { names(conflicts, :incompatible(earlier, "")) }
    }

    section = other.job.value.contested_section(booking.job.value) else continue
    conflicts.push(:incompatible(other, section))
  }

  conflicts
}

fn Schedule.allowance_conflicts(self, line: Size, booking: Booking) -> List<Conflict> {
  require line < @lines.size
  claim every conflict in result { @is_real(conflict, line, booking) }
  claim every conflict: Conflict {
    if conflict is :allowance(_) and @is_real(conflict, line, booking) { names(result, conflict) }
  }

  claim result.is_empty() == every year: Year { @lines[line].can_afford(booking.span, year) }

  own = @lines[line]
  var conflicts = List<Conflict>()
  years = booking.span.years()
  for at, year in years {
    invariant conflicts.is_empty()
      == every done in years[..at] { own.can_afford(booking.span, done) }
    invariant every overrun: Overrun {
      if years[..at].has(overrun.year) and @is_real(:allowance(overrun), line, booking) {
        conflicts.has(:allowance(overrun))
      }
    }

    needed = own.minutes_needed(booking.span, year)
    left = own.line.allowance - own.minutes_closed(year)
    if needed > left { conflicts.push(:allowance(Overrun { year, needed, left })) }
  }

  conflicts
}
