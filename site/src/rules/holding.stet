// Holds a shortlisted lesson to the date on which one more pupil needs it, or to an earlier one.
import ./booking { Booking, Pupils, Session }
import ./calendar { Day }
import ./connection { Connection }
import ./delivery { schedules }
import ./rebooking { is_next_best, substitute }
import ./shortlist { Shortlist, fits_beside, is_added_last_for_its_day }

// `household` has all of the station's pupils, in its order.
pub data Need { pupil: Text, due: Day, household: List<Text> }

pub fn Need.is_met_by(self, booking: Booking) -> Bool {
  booking.pupils.has(@pupil) and booking.due <= @due
}

// Returns what the shortlist would become, or none if the lesson isn't on it or can't come in time.
pub fn hold(shortlist: Shortlist, lesson_id: Str, need: Need) -> Shortlist? {
  spec others = shortlist.bookings.filter(other => other.lesson.id != lesson_id)
  spec connection = shortlist.connection

  // No other lesson changes its version, its airings, its pupils, its due date or its order.
  claim if result is some(held) {
    held.connection == connection
      and held.bookings.filter(other => other.lesson.id != lesson_id) == others
  }

  claim if not shortlist.has(lesson_id) { result is none }

  // The lesson is for everyone that it was and this pupil too, and the earlier due date holds.
  claim every was in shortlist.bookings {
    if was.lesson.id == lesson_id and result is some(held) {
      any now in held.bookings {
        now.lesson == was.lesson
          and now.pupils == need.joining(was.pupils)
          and now.due == min(was.due, need.due)
      }
    }
  }

  // Adding only a name always works, and moves nothing.
  claim every place, was in shortlist.bookings {
    if was.lesson.id == lesson_id and was.due <= need.due {
      result is some(held)
        and held.bookings
          == shortlist.bookings[..place]
            + [Booking { ..was, pupils: need.joining(was.pupils) }]
            + shortlist.bookings[place + 1..]
    }
  }

  // For an earlier date it goes last for that day, and is only refused if nothing would fit.
  claim every was in shortlist.bookings {
    if was.lesson.id == lesson_id and need.due < was.due {
      is_brought_forward(
        Booking { ..was, pupils: need.joining(was.pupils), due: need.due },
        others,
        connection,
        result,
      )
    }
  }

  place = try shortlist.place_of(lesson_id)
  listed = shortlist.bookings[place]
  pupils = need.joining(listed.pupils)
  var held = shortlist
  if listed.due <= need.due {
    held.name_pupils(place, pupils)
    return held
  }

  _ = held.remove(lesson_id)
  with_best_fit(held, Booking { ..listed, pupils, due: need.due })
}

fn with_best_fit(take rest: Shortlist, wanted: Booking) -> Shortlist? {
  claim is_brought_forward(wanted, (old rest).bookings, (old rest).connection, result)
  claim if result is some(held) {
    held.connection == (old rest).connection
      and held.bookings.filter(other => other.lesson.id != wanted.lesson.id) == (old rest).bookings
      and (any now in held.bookings {
        now == Booking { ..wanted, version: now.version, sessions: now.sessions }
      })
  }

  _ = rest.add(try best_fit(rest, wanted))
  rest
}

pub fn best_fit(rest: Shortlist, wanted: Booking) -> Booking? {
  if rest.has_room_for(wanted) { wanted } else { substitute(rest, wanted) }
}

// The lesson keeps its version and airings if they fit, and otherwise gets the next best.
spec fn is_brought_forward(
  wanted: Booking,
  others: [Booking],
  connection: Connection,
  outcome: Shortlist?,
) -> Bool {
  still_fits = fits_beside(others, connection, wanted)
  held = outcome
    else return not still_fits
      and (every version in wanted.lesson.versions {
        every sessions: List<Session> {
          not fits_beside(others, connection, Booking { ..wanted, version, sessions })
        }
      })

  any now in held.bookings {
    is_added_last_for_its_day(others, now, held.bookings)
      and (if still_fits { now == wanted } else { is_next_best(now, wanted, others, connection) })
  }
}

// These pupils and the one in need.
pub fn Need.joining(self, pupils: Pupils) -> Pupils {
  claim if pupils.has(@pupil) {
    result == pupils
  } else {
    is_permutation(result, pupils + [@pupil])
      and (every later in 1..result.size {
        @place_of(result[later - 1]) <= @place_of(result[later])
      })
  }

  if pupils.has(@pupil) { return pupils }
  (pupils + [@pupil]).sorted_by(name => @place_of(name))
}

fn Need.place_of(self, name: Str) -> Int { @household.find(name) else @household.size }

// Whatever is added once a lesson has been held, no child who's named on it is kept waiting.
pub proof fn a_held_lesson_never_slips(
  before: Shortlist,
  was: Booking,
  need: Need,
  later: Shortlist,
) {
  require before.bookings.has(was)
  claim if hold(before, was.lesson.id, need) is some(held)
      and (every booking in held.bookings { later.bookings.has(booking) }) {
    any schedule in schedules(later) {
      schedule.booking.lesson == was.lesson
        and (every pupil in was.pupils + [need.pupil] { schedule.booking.pupils.has(pupil) })
        and (every part in schedule.deliveries { part.day <= need.due and part.day <= was.due })
    }
  }
}
