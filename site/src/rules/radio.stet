// A household has one radio, and only so long each day to sit at it. Adding a lesson never moves a
// broadcast that's booked, since the family will have planned their day around it.
import ./booking { Booking, Session, hears_all }
import ./calendar { Day, weekday_of }
import ./connection { ListeningTime }
import ./lesson { Episode }

pub spec fn listening_on(bookings: [Booking], day: Day) -> Int {
  bookings.sum(booking => booking.minutes_on(day))
}

pub fn minutes_on(bookings: [Booking], day: Day) -> Int {
  claim result == listening_on(bookings, day)

  bookings.sum(booking => booking.minutes_on(day))
}

pub spec fn can_hear(bookings: [Booking], limit: Int, session: Session) -> Bool {
  listening_on(bookings, session.day) + session.minutes <= limit
    and (every booking in bookings {
      every other in booking.sessions { not other.overlaps(session) }
    })
}

pub fn is_free(bookings: [Booking], limit: ListeningTime, session: Session) -> Bool {
  claim result == can_hear(bookings, limit, session)

  minutes_on(bookings, session.day) + session.minutes <= limit
    and not bookings.any(booking => booking.clashes_with(session))
}

// The first airing from one day to another that the household is free to hear.
fn first_airing(
  bookings: [Booking],
  limit: ListeningTime,
  episode: Episode,
  after: Int,
  due: Day,
) -> Session? {
  require after >= 0
  claim if result is some(session) {
    after < session.day <= due
      and session.is_airing_of(episode)
      and can_hear(bookings, limit, session)
  }

  claim every other: Session {
    if after < other.day <= due
        and other.is_airing_of(episode)
        and can_hear(bookings, limit, other) {
      result is some(session) and session.day <= other.day
    }
  }

  for day in after + 1..=due {
    for slot in episode.slots {
      session = Session { day, start: slot.start, minutes: episode.minutes }
      if slot.weekday == weekday_of(day) and is_free(bookings, limit, session) { return session }
    }
  }

  none
}

pub spec fn can_hear_all(
  sessions: [Session],
  bookings: [Booking],
  limit: ListeningTime,
  episodes: [Episode],
  from: Day,
  due: Day,
) -> Bool {
  hears_all(sessions, episodes, due)
    and sessions.all(session => session.day >= from and can_hear(bookings, limit, session))
}

pub spec fn is_no_later(sessions: [Session], other: [Session]) -> Bool {
  every i, session in sessions { i < other.size and session.day <= other[i].day }
}

// Picks a session for each episode, on or after the day `from`. Taking the earliest each time
// leaves the most days for the rest, so this finds sessions whenever any would do.
pub fn tune_in(
  bookings: [Booking],
  limit: ListeningTime,
  episodes: [Episode],
  due: Day,
  from: Day = 1,
) -> List<Session>? {
  claim if result is some(sessions) { can_hear_all(sessions, bookings, limit, episodes, from, due) }
  claim every other: List<Session> {
    if can_hear_all(other, bookings, limit, episodes, from, due) {
      result is some(sessions) and is_no_later(sessions, other)
    }
  }

  var sessions = List<Session>(), after = from - 1
  for at, episode in episodes {
    invariant after >= from - 1 and sessions.all(session => session.day <= after)
    invariant every other: List<Session> {
      if can_hear_all(other, bookings, limit, episodes, from, due) and at < episodes.size {
        after < other[at].day
      }
    }

    // No other choice hears any of the episodes so far on an earlier day.
    invariant every other: List<Session> {
      if can_hear_all(other, bookings, limit, episodes, from, due) { is_no_later(sessions, other) }
    }

    session = try first_airing(bookings, limit, episode, after, due)
    after = session.day
    sessions.push(session)
  }

  sessions
}

// Every choice of sessions for the episodes, free or not, with the earliest first.
pub fn all_airings(episodes: [Episode], due: Day) -> List<List<Session>> {
  claim every sessions: List<Session> {
    if hears_all(sessions, episodes, due) { result.has(sessions) }
  }

  last = episodes.last() else return [[]]
  (starts, ends) = (all_airings(episodes[..episodes.size - 1], due), airings_of(last, due))
  found = starts.flat_map(start => {
    ends.filter(end => start.all(heard => heard.day < end.day)).map(end => start + [end])
  })

  prove every sessions: List<Session> {
    if hears_all(sessions, episodes, due) { found.has(sessions) }
  } by {
    prove if hears_all(sessions, episodes, due) {
      starts.has(sessions[..sessions.size - 1])
        and ends.has(sessions[sessions.size - 1])
        and sessions == sessions[..sessions.size - 1] + [sessions[sessions.size - 1]]
    }
  }

  found
}

fn airings_of(episode: Episode, due: Day) -> List<Session> {
  claim every session: Session {
    result.has(session) == (session.is_airing_of(episode) and session.day <= due)
  }

  var found = List<Session>()
  for day in 1..=due {
    invariant every session: Session {
      found.has(session) == (session.is_airing_of(episode) and session.day < day)
    }

    slots =
      episode.slots.filter(slot => slot.weekday == weekday_of(day)).sorted_by(slot => slot.start)
    found += slots.map(slot => Session { day, start: slot.start, minutes: episode.minutes })
  }

  found
}

// A lesson has at most one session a day, so if each of them fits by itself, they all fit together.
pub proof fn one_session_a_day(sessions: [Session], day: Day, room: Int) {
  require room >= 0 and sessions.all(session => session.day != day or session.minutes <= room)
  require every later in 0..sessions.size {
    every earlier in 0..later { sessions[earlier].day < sessions[later].day }
  }

  spec heard = sessions.sum(session => if session.day == day { Int(session.minutes) } else { 0 })
  claim heard <= room
  claim if sessions.all(session => session.day != day) { heard == 0 }

  if sessions.size > 0 { one_session_a_day(sessions[..sessions.size - 1], day, room) }
}
