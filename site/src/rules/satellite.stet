// A household's downloads wait in one queue, with those due soonest at the front. In the small
// hours of each day the dish works through as much of the queue as the allowance lets it, and a
// file that doesn't finish resumes the next night. So day 3 has had three nights' allowance.
import ./booking { Booking }
import ./calendar { Day, last_day }
import ./connection { Allowance }

pub spec fn total(queue: [Booking]) -> Int {
  queue.sum(booking => booking.version.total_megabytes())
}

pub spec fn total_due_by(queue: [Booking], day: Int) -> Int {
  queue.sum(booking => if booking.downloads_due() <= day {
    booking.version.total_megabytes()
  } else {
    0
  })
}

// What's fetched before a booking: all that's due sooner, and what's due on the same day but is
// above it on the shortlist.
pub spec fn total_ahead(above: [Booking], booking: Booking, below: [Booking]) -> Int {
  total_due_by(above, booking.downloads_due()) + total_due_by(below, booking.downloads_due() - 1)
}

pub spec fn total_ahead_at(bookings: [Booking], place: Int) -> Int {
  total_ahead(bookings[..place], bookings[place], bookings[place + 1..])
}

pub spec fn total_ahead_if_added(bookings: [Booking], added: Booking) -> Int {
  above = bookings.filter(other => other.due <= added.due)
  below = bookings.filter(other => other.due > added.due)
  total_ahead(above, added, below)
}

// Whether the dish could fetch this much more by a day, without making anything else late.
pub spec fn can_fetch(queue: [Booking], nightly: Allowance, megabytes: Int, due: Day) -> Bool {
  every day in due..=last_day { total_due_by(queue, day) + megabytes <= nightly * day }
}

// How much of the booking at `position` has come after some nights.
pub spec fn received(queue: [Booking], position: Int, nightly: Int, nights: Int) -> Int {
  max(
    0,
    min(queue[position].version.total_megabytes(), nightly * nights - total(queue[..position])),
  )
}

pub fn megabytes_due_by(queue: [Booking], day: Day) -> Int {
  claim result == total_due_by(queue, day)

  queue.sum(booking => if booking.downloads_due() <= day { booking.version.megabytes() } else { 0 })
}

// What the dish would fetch before a booking that's still to be added to a shortlist.
pub fn megabytes_ahead_of(queue: [Booking], added: Booking) -> Int {
  claim 0 <= result <= total_due_by(queue, added.downloads_due())
  claim result == total_ahead_if_added(queue, added)

  turn = (added.downloads_due(), added.due)
  queue.sum(booking => if (booking.downloads_due(), booking.due) <= turn {
    booking.version.megabytes()
  } else {
    0
  })
}

// The largest download that could still be due on this day. That can be less than what's unused by
// then, since it must also leave enough for the lessons that are due later.
pub fn spare_megabytes(queue: [Booking], nightly: Allowance, due: Day) -> Int {
  claim every day in due..=last_day { total_due_by(queue, day) + result <= nightly * day }
  claim any day in due..=last_day { total_due_by(queue, day) + result == nightly * day }

  var spare = nightly * due - megabytes_due_by(queue, due)
  for day in due + 1..=last_day {
    spare = min(spare, nightly * day - megabytes_due_by(queue, day))
  }

  spare
}

// The first day by which the dish has fetched this much.
pub fn finishing_day(megabytes: Int, nightly: Allowance) -> Day? {
  claim if result is some(day) { megabytes <= nightly * day }
  claim every day: Day {
    if megabytes <= nightly * day { result is some(first) and first <= day }
  }

  for day in 1..=last_day {
    if megabytes <= nightly * day { return day }
  }

  none
}

// How much each booking in the queue downloads on one night.
pub fn shares(queue: [Booking], nightly: Allowance, night: Day) -> List<Int> {
  claim result.size == queue.size
  claim every i in 0..queue.size {
    result[i] == received(queue, i, nightly, night) - received(queue, i, nightly, night - 1)
  }

  // No night goes over the allowance.
  claim result.sum() <= nightly

  // Laid end to end, the files fill a line, and each night fetches the next stretch of it.
  (from, to) = (nightly * (night - 1), nightly * night)
  var found = List<Int>(), ahead = 0
  for at, booking in queue {
    invariant ahead == total(queue[..at]) and found.size == at
    invariant found.sum() == max(0, min(ahead, to) - from)

    end = ahead + booking.version.megabytes()
    found.push(max(0, min(end, to) - max(ahead, from)))
    ahead = end
  }

  found
}

pub proof fn front_is_due_first(queue: [Booking], count: Int, day: Day) {
  require 0 <= count <= queue.size and (every i in 0..count { queue[i].downloads_due() <= day })
  claim total(queue[..count]) <= total_due_by(queue, day)

  if count > 0 { front_is_due_first(queue[1..], count - 1, day) }
}
