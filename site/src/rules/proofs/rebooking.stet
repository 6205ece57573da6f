// Each choice is made on a shortlist that's only partly filled. These carry it to the finished one.
part of rebooking

import ../calendar { Day }
import ../radio
import ../satellite

spec fn is_part_of(partial: Shortlist, whole: Shortlist) -> Bool {
  partial.connection == whole.connection
    and (every booking in partial.bookings { whole.bookings.has(booking) })
}

// Whether some of the kept lessons that are above this one left no room for it.
spec fn is_crowded_out(booking: Booking, above: [Booking], kept: Shortlist) -> Bool {
  any earlier: Shortlist {
    is_part_of(earlier, kept)
      and (every other in earlier.bookings { above.has(other) })
      and not can_take(earlier, booking)
  }
}

proof fn still_crowded_out(
  booking: Booking,
  above: [Booking],
  kept: Shortlist,
  rebooked: Shortlist,
) {
  require is_part_of(kept, rebooked)
  claim if is_crowded_out(booking, above, kept) {
    not fits_beside(staying(above, rebooked), rebooked.connection, booking)
  }

  spec others = staying(above, rebooked)

  prove every earlier: Shortlist {
    if is_part_of(earlier, kept)
        and (every other in earlier.bookings { above.has(other) })
        and not can_take(earlier, booking) {
      not fits_beside(others, rebooked.connection, booking)
    }
  } by {
    fewer_leave_more_room(earlier, others)
  }
}

// Whether it was the next best to a stranded booking, among some of the lessons that are there now.
spec fn was_next_best(now: Booking, stranded: [Booking], rebooked: Shortlist) -> Bool {
  any earlier: Shortlist {
    is_part_of(earlier, rebooked)
      and not earlier.has(now.lesson.id)
      and (any was in stranded { is_next_best(now, was, earlier.bookings, earlier.connection) })
  }
}

proof fn still_next_best(now: Booking, stranded: [Booking], rebooked: Shortlist) {
  claim if was_next_best(now, stranded, rebooked) {
    any was in stranded {
      is_next_best(now, was, all_but(now, rebooked), rebooked.connection)
    }
  }

  spec others = all_but(now, rebooked)
  prove every earlier: Shortlist {
    if is_part_of(earlier, rebooked) and not earlier.has(now.lesson.id) {
      every was in stranded {
        if is_next_best(now, was, earlier.bookings, earlier.connection) {
          is_next_best(now, was, others, rebooked.connection)
        }
      }
    }
  } by {
    fewer_leave_more_room(earlier, others)
  }
}

spec fn all_fit(bookings: [Booking], connection: Connection) -> Bool {
  every at, booking in bookings {
    fits_beside(bookings[..at], connection, booking)
      and (every above in bookings[..at] { above.due <= booking.due })
  }
}

proof fn a_shortlist_all_fits(shortlist: Shortlist) {
  claim every at, booking in shortlist.bookings {
    fits_beside(shortlist.bookings[..at], shortlist.connection, booking)
  } by {
    fits_beside_those_above(shortlist, at)
  }
}

proof fn fits_beside_those_above(shortlist: Shortlist, at: Int) {
  require 0 <= at < shortlist.bookings.size

  spec bookings = shortlist.bookings
  spec booking = bookings[at]
  claim fits_beside(bookings[..at], shortlist.connection, booking)

  prove every day: Day {
    satellite.total_due_by(bookings[..at], day)
        + (if booking.downloads_due() <= day { booking.version.total_megabytes() } else { 0 })
      <= satellite.total_due_by(bookings, day)
  }

  prove every day: Day {
    radio.listening_on(bookings[..at], day) + booking.minutes_on(day)
      <= radio.listening_on(bookings, day)
  }
}
