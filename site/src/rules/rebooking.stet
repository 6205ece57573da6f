// Fits bookings to a connection, when it has changed or when they've been loaded.
import ./booking { Booking, Pupils, Session }
import ./calendar { Day }
import ./connection { Connection }
import ./lesson { Version }
import ./offers { Request, any_version_fits, consider, fits }
import ./shortlist { Shortlist, can_take, fewer_leave_more_room, fits_beside }

part proofs/rebooking

pub fn rebook(bookings: [Booking], connection: Connection) -> Shortlist {
  claim result.connection == connection

  // No lesson is made up, or given to another child, or promised for another day.
  claim every now in result.bookings {
    any was in bookings { stands_in_for(now, was) }
  }

  // What still fits stays. A lesson only gives way to those above it that stay as they were.
  claim every at, was in bookings {
    result.bookings.has(was) or not fits_beside(staying(bookings[..at], result), connection, was)
  }

  // A lesson only comes off if none of its versions would fit, at any airings.
  claim every was in bookings {
    result.has(was.lesson.id) or not any_version_fits(result, request_for(was), was.lesson)
  }

  // A lesson that changes only passes over versions that the rest leave no room for.
  claim every now in result.bookings {
    bookings.has(now)
      or (any was in bookings { is_next_best(now, was, all_but(now, result), connection) })
  }

  // A shortlist that already suits the connection, as when it's reloaded, even keeps its order.
  claim every same: Shortlist {
    if same.bookings == bookings and same.connection == connection { result == same }
  } by {
    a_shortlist_all_fits(same)
  }

  // Whatever still fits as it is goes in first, so that a substitute can't take its place.
  (kept, stranded) = keep_what_fits(bookings, connection)
  spec before = kept
  rebooked = with_substitutes(kept, stranded)
  prove every at, was in bookings {
    rebooked.bookings.has(was)
      or not fits_beside(staying(bookings[..at], rebooked), connection, was)
  } by {
    still_crowded_out(was, bookings[..at], before, rebooked)
  }

  prove every now in rebooked.bookings {
    bookings.has(now)
      or (any was in bookings { is_next_best(now, was, all_but(now, rebooked), connection) })
  } by {
    still_next_best(now, stranded, rebooked)
  }

  rebooked
}

pub spec fn stands_in_for(now: Booking, was: Booking) -> Bool {
  now == Booking { ..was, version: now.version, sessions: now.sessions }
    and (now.version == was.version or was.lesson.versions.has(now.version))
}

pub spec fn is_next_best(
  now: Booking,
  was: Booking,
  others: [Booking],
  connection: Connection,
) -> Bool {
  versions = was.lesson.versions
  stands_in_for(now, was)
    and (any chosen in 0..versions.size {
      now.version == versions[chosen]
        and (every passed in 0..versions.size {
          if is_tried_before(passed, chosen, versions.find(was.version) else 0) {
            every sessions: List<Session> {
              not fits_beside(others, connection, Booking {
                ..was,
                version: versions[passed],
                sessions,
              })
            }
          }
        })
    })
}

// These are positions among a lesson's versions, which go from the richest to the lightest.
pub spec fn is_tried_before(first: Int, second: Int, booked: Int) -> Bool {
  // From the one that was booked they're tried forward, and then the rest are tried backward.
  if second >= booked { booked <= first < second } else { first > second }
}

spec fn all_but(booking: Booking, shortlist: Shortlist) -> [Booking] {
  shortlist.bookings.filter(other => other.lesson.id != booking.lesson.id)
}

spec fn staying(bookings: [Booking], rebooked: Shortlist) -> [Booking] {
  bookings.filter(booking => rebooked.bookings.has(booking))
}

spec fn request_for(booking: Booking) -> Request {
  Request { pupils: booking.pupils, due: booking.due }
}

// Also returns the bookings that don't fit.
fn keep_what_fits(bookings: [Booking], connection: Connection) -> (Shortlist, List<Booking>) {
  claim result.0.connection == connection
  claim every booking in result.0.bookings { bookings.has(booking) }
  claim every booking in result.1 { bookings.has(booking) }
  claim every booking in bookings { result.0.bookings.has(booking) or result.1.has(booking) }
  claim every at, was in bookings {
    result.0.bookings.has(was) or is_crowded_out(was, bookings[..at], result.0)
  }

  claim if all_fit(bookings, connection) { result.0.bookings == bookings and result.1.is_empty() }

  var kept = Shortlist(connection), stranded = List<Booking>()
  for at, booking in bookings {
    invariant every now in kept.bookings { bookings[..at].has(now) }
    invariant every done in 0..at {
      kept.bookings.has(bookings[done]) or is_crowded_out(bookings[done], bookings[..done], kept)
    }

    if not kept.add(booking) { stranded.push(booking) }
  }

  (kept, stranded)
}

fn with_substitutes(take shortlist: Shortlist, stranded: [Booking]) -> Shortlist {
  claim is_part_of(old shortlist, result)
  claim if stranded.is_empty() { result == old shortlist }
  claim every now in result.bookings {
    (old shortlist).bookings.has(now) or was_next_best(now, stranded, result)
  }

  claim every was in stranded { not any_version_fits(result, request_for(was), was.lesson) }

  for booking in stranded {
    invariant every now in shortlist.bookings {
      (old shortlist).bookings.has(now) or was_next_best(now, stranded, shortlist)
    }

    spec before = shortlist
    if substitute(shortlist, booking) is some(other) { _ = shortlist.add(other) }

    // What didn't fit before this one was added still doesn't.
    proof fewer_leave_more_room(before, shortlist.bookings)
  }

  shortlist
}

// Tries the same version at other times, then the lighter ones, and only then a richer one.
pub fn substitute(shortlist: Shortlist, booking: Booking) -> Booking? {
  claim (result is none) == not any_version_fits(shortlist, request_for(booking), booking.lesson)
  claim if result is some(other) {
    is_next_best(other, booking, shortlist.bookings, shortlist.connection)
      and can_take(shortlist, other)
  }

  request = Request { pupils: booking.pupils, due: booking.due }
  for version in versions_to_try(booking) {
    if consider(shortlist, request, booking.lesson, version) is :offered(offer) {
      return offer.booking
    }
  }

  none
}

pub fn versions_to_try(booking: Booking) -> List<Version> {
  spec all = booking.lesson.versions
  spec booked = all.find(booking.version) else 0
  claim result.size == all.size
  claim every at, version in all { result[turn_of(at, booked, all.size)] == version }
  claim every turn, version in result { version == all[tried_at(turn, booked, all.size)] }

  versions = booking.lesson.versions

  // If the lesson no longer has that version, start from its richest.
  position = versions.find(booking.version) else 0
  versions[position..] + versions[..position].reversed()
}

spec fn turn_of(at: Int, booked: Int, count: Int) -> Int {
  if at >= booked { at - booked } else { count - 1 - at }
}

pub spec fn tried_at(turn: Int, booked: Int, count: Int) -> Int {
  if booked + turn < count { booked + turn } else { count - 1 - turn }
}

pub type Fate =
  | unchanged
  | moved_broadcast(List<Session>)
  | switched(Version)
  | dropped
  // The lesson was there twice, and this is whose it is now.
  | listed_twice(pupils: Pupils, due: Day)

pub fn fate_of(booking: Booking, rebooked: Shortlist) -> Fate {
  // Nothing changes without the teacher being told, and what she's told is so.
  claim (result is :unchanged) == rebooked.bookings.has(booking)
  claim (result is :dropped) == not rebooked.has(booking.lesson.id)
  claim if result is :moved_broadcast(sessions) {
    rebooked.bookings.has(Booking { ..booking, sessions })
  }

  claim if result is :switched(version) {
    version != booking.version
      and (any now in rebooked.bookings {
        now == Booking { ..booking, version, sessions: now.sessions }
      })
  }

  claim if result is :listed_twice(pupils, due) {
    any now in rebooked.bookings {
      now.lesson.id == booking.lesson.id
        and now.pupils == pupils
        and now.due == due
        and not stands_in_for(now, booking)
    }
  }

  now = rebooked.booking_of(booking.lesson.id) else return :dropped
  if (now.pupils, now.due) != (booking.pupils, booking.due) or now.lesson != booking.lesson {
    return :listed_twice(now.pupils, now.due)
  }

  if now.version != booking.version { return :switched(now.version) }
  if now.sessions != booking.sessions { :moved_broadcast(now.sessions) } else { :unchanged }
}
