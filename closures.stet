// A closure is an unbroken time for which a line is closed, with the jobs that share it and what
// each is charged.
pub module

import ./calendar { Minutes, Span, Time }
import ./jobs { Job }

// A job with the time that it has been given. The job is frozen so that closures are cheap to join.
pub data Booking { job: Frozen<Job>, span: Span } where span.minutes() == job.minutes

// The bookings are rivals that would be at work in the same minute.
pub spec fn clash(a: Booking, b: Booking) -> Bool {
  jobs.are_rivals(a.job.value, b.job.value) and a.span.overlaps(b.span)
}

pub type Closure { pub readonly span: Span, pub readonly bookings: List<Booking> }
  // The line is closed while any of the jobs is at work, and for no other minute.
  claim every booking in @bookings { @span.contains(booking.span) }
  claim every minute: Time {
    if @span.has(minute) {
      any booking in @bookings { booking.span.has(minute) }
    }
  }
  claim @span.minutes() <= @bookings.sum(booking => booking.job.minutes)
  // Incompatible jobs never share a section at the same time.
  claim every j in 0..@bookings.size {
    every i in 0..j { not clash(@bookings[i], @bookings[j]) }
  }
  // No booking is here twice, where it would be charged twice.
  claim @bookings.all_distinct(booking => booking)

pub fn Closure.new(take booking: Booking) -> Closure {
  claim result.span == (old booking).span and result.bookings == [old booking]

  Closure { span: booking.span, bookings: [booking] }
}

// Makes one closure of two that touch, with the jobs in order of their starts and then their ids.
pub fn Closure.joined(take self, other: Closure) -> Closure {
  require @span.touches(other.span)
  proved require every a in @bookings {
    every b in other.bookings { a != b and not clash(a, b) }
  }

  claim result.span == (old @span).joined(other.span)
  claim is_permutation(result.bookings, old @bookings + other.bookings)

  var bookings = take @bookings
  bookings.extend(other.bookings)

  // The sort may swap any two, so this says that neither clashes with the other.
  prove every j in 0..bookings.size {
    every i in 0..j {
      not clash(bookings[i], bookings[j]) and not clash(bookings[j], bookings[i])
    }
  }

  bookings.sort_by(booking => (booking.span.start, booking.job.id[..]))
  Closure { span: @span.joined(other.span), bookings }
}

pub data Charge { booking: Booking, minutes: Minutes }

// Whether these charges are a fair way to divide a closure of this length.
pub spec fn are_fair(charges: [Charge], closed: Int) -> Bool {
  worked = charges.sum(charge => charge.booking.job.minutes)

  // The minutes charged add up exactly to the minutes closed.
  charges.sum(charge => charge.minutes) == closed and every charge in charges {
    length = charge.booking.job.minutes

    // Each is less than a minute away from the job's exact share, and sharing never costs a job
    // more than closing the line alone would.
    (charge.minutes - 1) * worked < closed * length < (charge.minutes + 1) * worked
      and charge.minutes <= length
  }
}

type WholeMinutes = Decimal(0)

// Divides the closure's minutes among its jobs, in proportion to their lengths. Minutes that are
// left over go to the jobs that lost most by rounding down.
pub fn Closure.charges(self) -> List<Charge> {
  claim result.map(charge => charge.booking) == @bookings
  claim are_fair(result, @span.minutes())

  lengths: List<Int> = @bookings.map(booking => Int(booking.job.minutes))
  shares = WholeMinutes(@span.minutes()).split_by_weights(lengths) else panic("a closure has a job")
  List.filled_by(@bookings.size, i => Charge { booking: @bookings[i], minutes: shares[i].units })
}
