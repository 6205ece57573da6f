// Decides which versions of a lesson a pupil can be offered, and says what stops the others.
import ./booking { Booking, Pupils, Session, hears_all }
import ./calendar { Day, last_day }
import ./delivery { Schedule, forecast }
import ./lesson { Episode, Lesson, Version }
import ./radio
import ./shortlist { Shortlist, can_fetch, can_take }

pub data Request { pupils: Pupils, due: Day }

pub type Obstacle =
  | already_listed
  | no_pictures
  | no_satellite
  | too_big(needed: Int, spare: Int)
  | no_radio
  | not_on_air
  | clash(title: Text)
  | no_listening_time
  | no_plane
  | late_plane(landing: Day)
  | pictures_too_late

pub type Outcome = offered(Schedule) | blocked(Obstacle)

// Whether some choice of broadcasts would let the shortlist take this version.
pub spec fn fits(shortlist: Shortlist, request: Request, lesson: Lesson, version: Version) -> Bool {
  any sessions: List<Session> {
    can_take(shortlist, Booking {
      pupils: request.pupils,
      lesson,
      version,
      due: request.due,
      sessions,
    })
  }
}

pub spec fn any_version_fits(shortlist: Shortlist, request: Request, lesson: Lesson) -> Bool {
  any version in lesson.versions { fits(shortlist, request, lesson, version) }
}

// Whether `choice` is the position of the richest version that fits, or none because none does.
pub spec fn is_richest(
  choice: Size?,
  shortlist: Shortlist,
  request: Request,
  lesson: Lesson,
) -> Bool {
  best = choice else return not any_version_fits(shortlist, request, lesson)
  best < lesson.versions.size
    and fits(shortlist, request, lesson, lesson.versions[best])
    and (every richer in 0..best {
      not fits(shortlist, request, lesson, lesson.versions[richer])
    })
}

pub fn consider(
  shortlist: Shortlist,
  request: Request,
  lesson: Lesson,
  version: Version,
) -> Outcome {
  spec plain = Booking { pupils: request.pupils, lesson, version, due: request.due }

  // What's offered is what was asked for, and the shortlist will take it.
  claim if result is :offered(offer) {
    offer.booking == Booking { ..plain, sessions: offer.booking.sessions }
      and can_take(shortlist, offer.booking)
      and offer.is_exact_if_added_to(shortlist)
  }

  // A version is only turned down if no choice of broadcasts would make it fit.
  claim (result is :offered(_)) == fits(shortlist, request, lesson, version)

  // No other choice of broadcasts that fits has any episode on an earlier day.
  claim if result is :offered(offer) {
    every sessions: List<Session> {
      if can_take(shortlist, Booking { ..plain, sessions }) {
        radio.is_no_later(offer.booking.sessions, sessions)
      }
    }
  }

  // The reason that's given is a true one.
  claim if result is :blocked(obstacle) {
    obstacle.is_true_of(shortlist, lesson, version, request.due)
  }

  // No child is kept waiting past the due date, or left to imagine the pictures.
  claim if result is :offered(offer) {
    offer.deliveries.all(delivery => delivery.day <= request.due)
      and not (lesson.needs_pictures and offer.booking.version.is_audio_alone())
  }

  (connection, due) = (shortlist.connection, request.due)
  if shortlist.has(lesson.id) { return :blocked(:already_listed) }
  if not lesson.works_as(version) { return :blocked(:no_pictures) }

  (needed, spare) = (version.megabytes(), shortlist.spare_megabytes(due))
  if needed > spare {
    return :blocked(
      if connection.has_satellite() { :too_big(needed, spare) } else { :no_satellite }
    )
  }

  (booked, limit) = (shortlist.bookings, connection.listening_minutes)
  var sessions = radio.tune_in(booked, limit, version.episodes, due)
    else return :blocked(radio_obstacle(shortlist, version.episodes, due))
  if version.packs.first_where(pack => not connection.lands_by(pack, due)) is some(pack) {
    return :blocked(
      if connection.landing(pack) is some(day) { :late_plane(day) } else { :no_plane }
    )
  }

  // Every part can come by the due date, but the broadcasts may have to wait for the pictures.
  if lesson.needs_pictures and not version.episodes.is_empty() {
    from = first_day_with_pictures(shortlist, version) else return :blocked(:pictures_too_late)
    sessions = radio.tune_in(booked, limit, version.episodes, due, from: from)
      else return :blocked(:pictures_too_late)
  }

  :offered(forecast(shortlist, Booking { pupils: request.pupils, lesson, version, due, sessions }))
}

// Whether the day could begin with a version's pictures in the house, and nothing else made late.
spec fn has_pictures_on(shortlist: Shortlist, version: Version, day: Day) -> Bool {
  version.packs.all(pack => shortlist.connection.lands_before(pack, day))
    and (not version.downloads_pictures() or can_fetch(shortlist, version.total_megabytes(), day))
}

fn first_day_with_pictures(shortlist: Shortlist, version: Version) -> Day? {
  claim every day: Day {
    has_pictures_on(shortlist, version, day) == (result is some(first) and first <= day)
  }

  for day in 1..=last_day {
    invariant every earlier in 1..day { not has_pictures_on(shortlist, version, earlier) }

    has_packs = version.packs.all(pack => shortlist.connection.lands_before(pack, day))
    has_slides =
      not version.downloads_pictures() or version.megabytes() <= shortlist.spare_megabytes(day)
    if has_packs and has_slides { return day }
  }

  none
}

// Finds what stops these episodes from being heard, by trying again with fewer limits.
fn radio_obstacle(shortlist: Shortlist, episodes: [Episode], due: Day) -> Obstacle {
  claim result.is_true_of_radio(shortlist, episodes, due)

  all_day = 24 * 60
  if not shortlist.connection.has_radio() { return :no_radio }
  ideal = radio.tune_in([], all_day, episodes, due) else return :not_on_air
  if radio.tune_in(shortlist.bookings, all_day, episodes, due) is none {
    for booking in shortlist.bookings {
      if ideal.any(session => booking.clashes_with(session)) { return :clash(booking.lesson.title) }
    }
  }

  :no_listening_time
}

// The position of the richest version that can be offered.
pub fn best_version(shortlist: Shortlist, request: Request, lesson: Lesson) -> Size? {
  claim is_richest(result, shortlist, request, lesson)

  lesson.versions.find_where(
    version => consider(shortlist, request, lesson, version) is :offered(_)
  )
}

// The first due date for which any version could be offered.
pub fn earliest_due(shortlist: Shortlist, pupil: Str, lesson: Lesson) -> Day? {
  // The date works, and so does every later one, but no earlier one does.
  claim every due: Day {
    any_version_fits(shortlist, Request { pupils: [pupil], due }, lesson)
      == (result is some(first) and first <= due)
  }

  for due in 1..=last_day {
    if best_version(shortlist, Request { pupils: [pupil], due }, lesson) is not none { return due }
  }

  none
}

// What each reason tells the teacher.
pub spec fn Obstacle.is_true_of(
  self,
  shortlist: Shortlist,
  lesson: Lesson,
  version: Version,
  due: Day,
) -> Bool {
  connection = shortlist.connection
  match self {
    :already_listed => shortlist.has(lesson.id)
    :no_pictures => not lesson.works_as(version)
    :no_satellite => connection.nightly_megabytes == 0 and version.total_megabytes() > 0
    :too_big(needed, spare) => needed == version.total_megabytes()
      and needed > spare
      and can_fetch(shortlist, spare, due)
      and not can_fetch(shortlist, spare + 1, due)
    :no_radio | :not_on_air | :clash(_) | :no_listening_time => not can_listen(
      shortlist, version.episodes, due,
    ) and @is_true_of_radio(shortlist, version.episodes, due)
    :no_plane => version.packs.any(pack => not connection.lands_by(pack, last_day))
    :late_plane(day) => day > due and version.packs.any(pack => connection.landing(pack) == day)
    :pictures_too_late => lesson.needs_pictures
      and not version.episodes.is_empty()
      and can_fetch(shortlist, version.total_megabytes(), due)
      and can_listen(shortlist, version.episodes, due)
      and version.packs.all(pack => connection.lands_by(pack, due))
  }
}

spec fn Obstacle.is_true_of_radio(
  self,
  shortlist: Shortlist,
  episodes: [Episode],
  due: Day,
) -> Bool {
  is_on_air = any sessions: List<Session> { hears_all(sessions, episodes, due) }
  match self {
    :no_radio => shortlist.connection.listening_minutes == 0
    :not_on_air => not is_on_air
    // More listening time wouldn't help.
    :clash(title) => (every sessions: List<Session> {
      not radio.can_hear_all(sessions, shortlist.bookings, 24 * 60, episodes, 1, due)
    })
      and (any booking in shortlist.bookings {
        booking.lesson.title == title
          and (any sessions: List<Session> {
            hears_all(sessions, episodes, due)
              and sessions.any(session => booking.clashes_with(session))
          })
      })
    // There are airings that clash with nothing, so it's only the time that's short.
    :no_listening_time => any sessions: List<Session> {
      hears_all(sessions, episodes, due)
        and (every booking in shortlist.bookings {
          not sessions.any(session => booking.clashes_with(session))
        })
    }
    else => false
  }
}

spec fn can_listen(shortlist: Shortlist, episodes: [Episode], due: Day) -> Bool {
  any sessions: List<Session> {
    radio.can_hear_all(
      sessions,
      shortlist.bookings,
      shortlist.connection.listening_minutes,
      episodes,
      1,
      due,
    )
  }
}
