// The steps behind the claims that the dates are exact.
part of delivery

// The sorted queue puts ahead of a booking just what the rule for taking turns does.
proof fn queue_is_in_turn(shortlist: Shortlist, place: Int, turn: Int) {
  spec bookings = shortlist.bookings
  spec queue = shortlist.queue()

  require 0 <= place < bookings.size and 0 <= turn < queue.size and queue[turn] == bookings[place]

  claim satellite.total(queue[..turn]) == satellite.total_ahead_at(bookings, place)

  prove every i, other in queue { (i < turn) == goes_before(other, bookings, place) }
  prove satellite.total(queue[..turn]) == total_going_before(queue[..turn], bookings, place)
  prove total_going_before(queue[turn..], bookings, place) == 0
  prove total_going_before(queue, bookings, place) == total_going_before(bookings, bookings, place)
  spec day = bookings[place].downloads_due()
  prove total_going_before(bookings[..place], bookings, place)
    == satellite.total_due_by(bookings[..place], day)
  prove every other in bookings[place..] { not bookings[..place].has(other) }
  prove total_going_before(bookings[place..], bookings, place)
    == satellite.total_due_by(bookings[place..], day - 1)
}

spec fn goes_before(other: Booking, bookings: [Booking], place: Int) -> Bool {
  day = bookings[place].downloads_due()
  other.downloads_due() < day or (other.downloads_due() == day and bookings[..place].has(other))
}

spec fn total_going_before(others: [Booking], bookings: [Booking], place: Int) -> Int {
  others.sum(other => if goes_before(other, bookings, place) {
    other.version.total_megabytes()
  } else {
    0
  })
}

// `is_exact` leaves no choice of dates.
proof fn one_schedule_is_exact(
  first: Schedule,
  second: Schedule,
  connection: Connection,
  ahead: Int,
) {
  require first.booking == second.booking
  require first.is_exact(connection, ahead) and second.is_exact(connection, ahead)
  claim first == second
}

proof fn same_is_ahead_once_added(before: Shortlist, booking: Booking, after: Shortlist) {
  require is_added_last_for_its_day(before.bookings, booking, after.bookings)
  claim every place, listed in after.bookings {
    if listed == booking {
      satellite.total_ahead_at(after.bookings, place)
        == satellite.total_ahead_if_added(before.bookings, booking)
    }
  } by {
    prove if listed == booking {
      splits_at(after.bookings[..place], booking, after.bookings[place + 1..])
    } by {
      filters_split(after.bookings[..place], booking, after.bookings[place + 1..])
    }
  }
}

spec fn splits_at(above: [Booking], booking: Booking, below: [Booking]) -> Bool {
  satellite.total_ahead_if_added(above + below, booking)
    == satellite.total_ahead(above, booking, below)
}

proof fn filters_split(above: [Booking], booking: Booking, below: [Booking]) {
  require above.all(other => other.due <= booking.due)
    and below.all(other => other.due > booking.due)
  claim splits_at(above, booking, below)

  prove (above + below).filter(other => other.due > booking.due) == below
}

// How much of a booking has come once the dish has fetched `budget` megabytes of the queue.
spec fn share_of(booking: Booking, queue: [Booking], budget: Int) -> Int {
  turn = queue.find(booking) else 0
  max(0, min(booking.version.total_megabytes(), budget - satellite.total(queue[..turn])))
}

// The files are laid end to end, so no megabyte of the budget is counted for two of them.
proof fn shares_fit_budget(queue: [Booking], budget: Int, count: Int) {
  require budget >= 0 and 0 <= count <= queue.size
  require every later in 0..queue.size {
    every earlier in 0..later { queue[earlier] != queue[later] }
  }

  claim queue[..count].sum(booking => share_of(booking, queue, budget))
    == min(budget, satellite.total(queue[..count]))

  if count > 0 { shares_fit_budget(queue, budget, count - 1) }
}

proof fn files_come_within_budget(
  found: Schedule,
  connection: Connection,
  ahead: Int,
  day: Day,
  count: Int,
) {
  require found.is_exact(connection, ahead) and 0 <= count <= found.deliveries.size

  spec files = found.booking.version.downloads
  spec come = found.deliveries[..count].sum(delivery => delivery.megabytes_by(day))
  claim come <= files[..min(count, files.size)].sum(download => Int(download.megabytes))
  claim come <= max(0, connection.nightly_megabytes * day - ahead)

  if count > 0 {
    files_come_within_budget(found, connection, ahead, day, count - 1)
  }
}
