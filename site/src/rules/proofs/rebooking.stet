// Each choice is made on a shortlist that's only partly filled. These carry it to the finished one.
part of rebooking

spec fn is_part_of(partial: Shortlist, whole: Shortlist) -> Bool {
  partial.connection == whole.connection
    and (every booking in partial.bookings { whole.bookings.has(booking) })
}

// Whether some of the kept lessons that are above this one left no room for it.
spec fn is_crowded_out(booking: Booking, above: [Booking], kept: Shortlist) -> Bool {
  any earlier: Shortlist {
    is_part_of(earlier, kept)
      and (every other in earlier.bookings { above.has(other) })
      and not can_take(earlier, booking)
  }
}

proof fn still_crowded_out(
  booking: Booking,
  above: [Booking],
  kept: Shortlist,
  rebooked: Shortlist,
) {
  require is_part_of(kept, rebooked)
  claim if is_crowded_out(booking, above, kept) {
    not fits_beside(staying(above, rebooked), rebooked.connection, booking)
  }

  spec others = staying(above, rebooked)
  prove every other in kept.bookings {
    if above.has(other) { others.has(other) }
  }

  prove every earlier: Shortlist {
    if is_part_of(earlier, kept)
        and (every other in earlier.bookings { above.has(other) })
        and not can_take(earlier, booking) {
      not fits_beside(others, rebooked.connection, booking)
    }
  } by {
    fewer_leave_more_room(earlier, others)
  }
}
