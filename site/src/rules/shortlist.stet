// A household's shortlist. Brothers and sisters share one, since they share the dish and the radio.
// Other files can't write its fields, so only the functions here have to keep its claims.
import ./booking { Booking, Pupils }
import ./calendar { Day, last_day }
import ./connection { Connection }
import ./radio
import ./satellite

pub type Shortlist { pub readonly connection: Connection, pub readonly bookings: List<Booking> }
  // Every lesson has the pictures that it needs, and its broadcasts and packs come on time.
  claim every booking in @bookings { booking.is_sound(@connection) }
  // What's due by each day fits in the nights up to that day.
  claim every day: Day {
    satellite.total_due_by(@bookings, day) <= @connection.nightly_megabytes * day
  }
  // No day has more broadcasts than the household can listen to.
  claim every day: Day {
    radio.listening_on(@bookings, day) <= @connection.listening_minutes
  }
  // No two lessons' broadcasts overlap, and no lesson is listed twice.
  claim every i in 0..@bookings.size {
    every j in 0..@bookings.size { i == j or are_apart(@bookings[i], @bookings[j]) }
  }
  // The list is in order of due date.
  claim every later in 0..@bookings.size {
    every earlier in 0..later { @bookings[earlier].due <= @bookings[later].due }
  }

spec fn are_apart(first: Booking, second: Booking) -> Bool {
  first.lesson.id != second.lesson.id
    and (every mine in first.sessions {
      every theirs in second.sessions { not mine.overlaps(theirs) }
    })
}

pub fn Shortlist.new(connection: Connection) -> Shortlist {
  claim result.connection == connection and result.bookings.is_empty()

  Shortlist { connection, bookings: [] }
}

pub fn Shortlist.has(self, lesson_id: Str) -> Bool {
  @bookings.any(booking => booking.lesson.id == lesson_id)
}

// A lesson's position in `bookings`.
pub fn Shortlist.place_of(self, lesson_id: Str) -> Size? {
  @bookings.find_where(booking => booking.lesson.id == lesson_id)
}

pub fn Shortlist.booking_of(self, lesson_id: Str) -> read Booking? {
  @bookings[try @place_of(lesson_id)]
}

// The order in which the dish works. Slides go ahead of their place on the list, to be in time for
// their broadcast.
pub fn Shortlist.queue(self) -> List<Booking> {
  claim is_permutation(result, @bookings)
  claim every later in 0..result.size {
    every earlier in 0..later {
      result[earlier].downloads_due() <= result[later].downloads_due()
    }
  }

  // Those that are due on the same day keep their order on the list.
  claim every later in 0..result.size {
    every earlier in 0..later {
      if result[earlier].downloads_due() == result[later].downloads_due() {
        appears_before(@bookings, result[earlier], result[later])
      }
    }
  }

  @bookings.sorted_by(booking => booking.downloads_due())
}

pub fn Shortlist.spare_megabytes(self, due: Day) -> Int {
  satellite.spare_megabytes(@bookings, @connection.nightly_megabytes, due)
}

pub spec fn can_fetch(shortlist: Shortlist, megabytes: Int, due: Day) -> Bool {
  satellite.can_fetch(shortlist.bookings, shortlist.connection.nightly_megabytes, megabytes, due)
}

// Whether the rules would all still hold with this booking added to those.
pub spec fn fits_beside(booked: [Booking], connection: Connection, booking: Booking) -> Bool {
  nightly = connection.nightly_megabytes
  booking.is_sound(connection)
    and (every other in booked { are_apart(other, booking) })
    and satellite.can_fetch(
      booked,
      nightly,
      booking.version.total_megabytes(),
      booking.downloads_due(),
    )
    and (every session in booking.sessions {
      radio.listening_on(booked, session.day) + session.minutes <= connection.listening_minutes
    })
}

pub spec fn can_take(shortlist: Shortlist, booking: Booking) -> Bool {
  fits_beside(shortlist.bookings, shortlist.connection, booking)
}

pub fn Shortlist.has_room_for(self, booking: Booking) -> Bool {
  claim result == can_take(self, booking)

  not @has(booking.lesson.id)
    and booking.is_sound(@connection)
    and booking.version.megabytes() <= @spare_megabytes(booking.downloads_due())
    and booking.sessions.all(
      session => radio.is_free(@bookings, @connection.listening_minutes, session)
    )
}

// The others keep their order, and the new booking follows all that are due no later than it is.
pub spec fn is_added_last_for_its_day(before: [Booking], added: Booking, after: [Booking]) -> Bool {
  any place in 0..=before.size {
    after == before[..place] + [added] + before[place..]
      and (every i, other in before { (i < place) == (other.due <= added.due) })
  }
}

// Returns false, and changes nothing, if there's no room for the booking.
pub fn Shortlist.add(edit self, booking: Booking) -> Bool {
  claim result == can_take(old self, booking)
  claim @connection == old @connection
  claim if result { is_permutation(@bookings, old @bookings + [booking]) }
  claim if result { is_added_last_for_its_day(old @bookings, booking, @bookings) }
  claim if not result { identical(self, old self) }

  if not @has_room_for(booking) { return false }
  position = @bookings.find_where(other => other.due > booking.due) else @bookings.size
  @insert(position, booking)
  true
}

fn Shortlist.insert(edit self, position: Size, booking: Booking) {
  proved require can_take(self, booking) and position <= @bookings.size
  proved require every i, other in @bookings {
    if i < position { other.due <= booking.due } else { other.due >= booking.due }
  }

  claim @connection == old @connection
  claim @bookings == (old @bookings)[..position] + [booking] + (old @bookings)[position..]

  spec limit = @connection.listening_minutes
  prove every day: Day {
    radio.listening_on(@bookings, day) + booking.minutes_on(day) <= limit
  } by {
    radio.one_session_a_day(booking.sessions, day, limit - radio.listening_on(@bookings, day))
  }

  @bookings.insert(position, booking)
}

pub fn Shortlist.name_pupils(edit self, place: Size, pupils: Pupils) {
  proved require place < @bookings.size
  claim @connection == old @connection
  claim @bookings
    == (old @bookings)[..place]
      + [Booking { ..(old @bookings)[place], pupils }]
      + (old @bookings)[place + 1..]

  @bookings[place].pupils = pupils
}

// A booking that came off, and those that were above it on the list.
pub data Removal { booking: Booking, above: List<Booking> }

fn Removal.was_below(self, other: Booking) -> Bool {
  @above.any(was => other.is_same_but_for_names(was))
}

spec fn is_taken_from(before: [Booking], removal: Removal, after: [Booking]) -> Bool {
  place = removal.above.size
  place < before.size
    and removal.above == before[..place]
    and removal.booking == before[place]
    and after == before.without(place)
}

spec fn only_names_changed_since(before: [Booking], removal: Removal, now: [Booking]) -> Bool {
  if removal.above.size >= before.size { return false }
  rest = before.without(removal.above.size)
  is_taken_from(before, removal, rest)
    and now.size == rest.size
    and (every i, other in now { other.is_same_but_for_names(rest[i]) })
}

pub fn Shortlist.remove(edit self, lesson_id: Str) -> Removal? {
  claim @connection == old @connection
  claim not @has(lesson_id)

  // The others all stay, and nothing is added, changed or put out of order.
  claim @bookings == old @bookings.filter(booking => booking.lesson.id != lesson_id)

  // It returns the very booking that came off, and there's room for Undo to put that back.
  claim (result is none) == not old @has(lesson_id)
  claim if result is some(removal) {
    removal.booking.lesson.id == lesson_id
      and is_taken_from(old @bookings, removal, @bookings)
      and can_take(self, removal.booking)
  }

  position = try @place_of(lesson_id)
  removed = @bookings.remove(position)
  prove every day: Day {
    radio.listening_on(@bookings, day) + removed.minutes_on(day) <= @connection.listening_minutes
  }

  Removal { booking: removed, above: @bookings[..position] }
}

// Returns false, and changes nothing, if there's no longer room for the booking.
pub fn Shortlist.put_back(edit self, removal: Removal) -> Bool {
  claim result == can_take(old self, removal.booking)
  claim @connection == old @connection
  claim if result { is_permutation(@bookings, old @bookings + [removal.booking]) }
  claim if result {
    @bookings.filter(other => other.lesson.id != removal.booking.lesson.id) == old @bookings
  }

  claim if not result { identical(self, old self) }

  // Straight after a removal, it gives back the very list that there was, and so the same dates.
  claim every before: Shortlist {
    if result and is_taken_from(before.bookings, removal, old @bookings) {
      @bookings == before.bookings
    }
  }

  // It gets its old place too if all that has changed is who the others are for.
  claim every before: Shortlist {
    if result and only_names_changed_since(before.bookings, removal, old @bookings) {
      @bookings
        == (old @bookings)[..removal.above.size]
          + [removal.booking]
          + (old @bookings)[removal.above.size..]
    }
  }

  booking = removal.booking
  if not @has_room_for(booking) { return false }
  position = @bookings.find_where(
    other => other.due > booking.due or (other.due == booking.due and not removal.was_below(other))
  ) else @bookings.size
  prove every before: Shortlist {
    if only_names_changed_since(before.bookings, removal, @bookings) {
      position == removal.above.size
    }
  } by {
    prove if only_names_changed_since(before.bookings, removal, @bookings) {
      every i, other in @bookings { removal.was_below(other) == (i < removal.above.size) }
    }
  }

  prove every before: Shortlist {
    if is_taken_from(before.bookings, removal, @bookings) {
      only_names_changed_since(before.bookings, removal, @bookings)
    }
  }

  @insert(position, booking)
  true
}

// Every download has finished by the day that it's due, whatever is ahead of it in the queue.
pub proof fn downloads_finish_on_time(shortlist: Shortlist, position: Int) {
  require 0 <= position < shortlist.bookings.size

  spec queue = shortlist.queue()
  spec booking = queue[position]
  spec nightly = shortlist.connection.nightly_megabytes
  claim satellite.received(queue, position, nightly, booking.downloads_due())
    == booking.version.total_megabytes()

  satellite.front_is_due_first(queue, position + 1, booking.downloads_due())
}

// Taking lessons away never leaves less room. So what doesn't fit now won't once more are added.
pub proof fn fewer_leave_more_room(fewer: Shortlist, more: [Booking]) {
  require every booking in fewer.bookings { more.has(booking) }
  claim every booking: Booking {
    if fits_beside(more, fewer.connection, booking) { can_take(fewer, booking) }
  }

  part_uses_no_more(fewer.bookings, more)
}

proof fn part_uses_no_more(some_of: [Booking], all: [Booking]) {
  require every booking in some_of { all.has(booking) }
  require every later in 0..some_of.size {
    every earlier in 0..later { some_of[earlier] != some_of[later] }
  }

  claim every day: Day {
    satellite.total_due_by(some_of, day) <= satellite.total_due_by(all, day)
  }

  claim every day: Day {
    radio.listening_on(some_of, day) <= radio.listening_on(all, day)
  }

  if some_of.last() is some(last) and all.find(last) is some(at) {
    part_uses_no_more(some_of[..some_of.size - 1], all.without(at))
  }
}
