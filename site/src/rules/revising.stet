// Changes one shortlisted lesson's due date, pupils or version, and leaves the others alone.
import ./booking { Booking, Session }
import ./delivery { schedule_of, schedules }
import ./lesson { Version }
import ./offers { Obstacle, Outcome, Request, consider, fits }
import ./radio
import ./shortlist { Shortlist, fits_beside, is_added_last_for_its_day }

pub type Revision = fits(Shortlist) | blocked(Obstacle)

// Gives what the shortlist would become. The lesson's own booking takes up no room.
pub fn revise(shortlist: Shortlist, place: Size, request: Request, version: Version) -> Revision {
  require place < shortlist.bookings.size

  spec listed = shortlist.bookings[place]
  spec asked = Booking { ..listed, pupils: request.pupils, due: request.due, version }
  spec others = shortlist.bookings.filter(other => other.lesson.id != listed.lesson.id)
  spec connection = shortlist.connection
  spec is_only_names = version == listed.version and request.due == listed.due

  // The lesson gets just what was asked for, and no other changes in any way.
  claim if result is :fits(revised) {
    revised.connection == connection
      and revised.bookings.filter(other => other.lesson.id != listed.lesson.id) == others
      and (any now in revised.bookings { now == Booking { ..asked, sessions: now.sessions } })
  }

  // Changing only names, or nothing, always works and moves nothing.
  claim if is_only_names {
    result is :fits(revised)
      and revised.bookings
        == shortlist.bookings[..place] + [asked] + shortlist.bookings[place + 1..]
  }

  // Otherwise it goes last for its day, with the airings that it had or else the first that fit.
  claim if not is_only_names and result is :fits(revised) {
    any now in revised.bookings {
      is_added_last_for_its_day(others, now, revised.bookings)
        and (if version == listed.version and fits_beside(others, connection, asked) {
          now == asked
        } else {
          every sessions: List<Session> {
            if fits_beside(others, connection, Booking { ..asked, sessions }) {
              radio.is_no_later(now.sessions, sessions)
            }
          }
        })
    }
  }

  // It's only blocked if no airings would fit around the others, and the reason is true of them.
  claim if result is :blocked(obstacle) {
    any rest: Shortlist {
      rest.bookings == others
        and rest.connection == connection
        and not fits(rest, request, listed.lesson, version)
        and obstacle.is_true_of(rest, listed.lesson, version, request.due)
    }
  }

  was = shortlist.bookings[place]
  var revised = shortlist
  if version == was.version and request.due == was.due {
    revised.name_pupils(place, request.pupils)
    return :fits(revised)
  }

  _ = revised.remove(was.lesson.id)
  same_airings = Booking { ..was, pupils: request.pupils, due: request.due }
  if version == was.version and revised.add(same_airings) { return :fits(revised) }
  match consider(revised, request, was.lesson, version) {
    :offered(offer) => _ = revised.add(offer.booking)
    :blocked(obstacle) => return :blocked(obstacle)
  }

  :fits(revised)
}

// When the lesson would come, or what stops it.
pub fn Revision.outcome_for(self, lesson_id: Str) -> Outcome {
  claim match self {
    :fits(revised) => result is :offered(shown)
      and shown.booking.lesson.id == lesson_id
      and schedules(revised).has(shown)
    :blocked(obstacle) => result == :blocked(obstacle)
  }

  match self {
    :fits(revised) => :offered(schedule_of(revised, lesson_id) else panic("it's still listed"))
    :blocked(obstacle) => :blocked(obstacle)
  }
}
