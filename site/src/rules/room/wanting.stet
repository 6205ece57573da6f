// What a lesson's card wants room for, and what the lesson would get if it had some.
import ../booking { Booking }
import ../holding { Need, best_fit, hold }
import ../lesson { Lesson }
import ../offers { Request, consider }
import ../rebooking { is_next_best }
import ../search { choose, is_choice }
import ../shortlist { Shortlist, can_take }

// The sizes are positions among the lesson's versions.
type Aim =
  | any_version(pick: Size?)
  | switch_back(to: Size)
  // It's listed, and this is its booking with the new name and date.
  | hold(Booking)

// What a lesson's card can't have while the shortlist stays as it is.
pub type Want {
  pub readonly shortlist: Shortlist,
  pub readonly lesson: Lesson,
  request: Request,
  aim: Aim,
}
  claim if @aim is :hold(sooner) { is_booking_for(sooner, @lesson, @request) }
  // If the lesson is listed, it's wanted for everyone that it's for, and no later.
  claim every was in @shortlist.bookings {
    if was.lesson.id == @lesson.id {
      was.lesson == @lesson
        and was.pupils.all(pupil => @request.pupils.has(pupil))
        and @request.due <= was.due
    }
  }

spec fn is_booking_for(booking: Booking, lesson: Lesson, request: Request) -> Bool {
  booking.lesson == lesson and booking.pupils == request.pupils and booking.due == request.due
}

// Returns none unless the lesson has dropped out, has switched, or is listed and can't be held.
pub fn want_of(shortlist: Shortlist, need: Need, lesson: Lesson, pick: Size?) -> Want? {
  spec asked = Request { pupils: [need.pupil], due: need.due }

  claim if result is some(want) { want.shortlist == shortlist and want.lesson.id == lesson.id }

  // A listed lesson is wanted just if Needed for is refused, and with that name and date.
  claim every was in shortlist.bookings {
    if was.lesson.id == lesson.id {
      (result is not none) == (hold(shortlist, lesson.id, need) is none)
        and (if result is some(want) {
          want.aim == :hold(Booking { ..was, pupils: need.joining(was.pupils), due: need.due })
        })
    }
  }

  // Any other is wanted just if its card would select something else with nothing listed.
  claim if not shortlist.has(lesson.id) {
    every alone: Size? {
      every now: Size? {
        if is_choice(alone, pick, Shortlist(shortlist.connection), asked, lesson)
            and is_choice(now, pick, shortlist, asked, lesson) {
          if alone is some(to) and now != alone {
            result is some(want)
              and want.lesson == lesson
              and want.request == asked
              and (if now is none {
                want.aim == :any_version(pick)
              } else {
                want.aim == :switch_back(to)
              })
          } else {
            result is none
          }
        }
      }
    }
  }

  if shortlist.booking_of(lesson.id) is some(was) {
    if hold(shortlist, lesson.id, need) is not none { return none }
    request = Request { pupils: need.joining(was.pupils), due: need.due }
    sooner = Booking { ..was, pupils: request.pupils, due: request.due }
    return Want { shortlist, lesson: was.lesson, request, aim: :hold(sooner) }
  }

  request = Request { pupils: [need.pupil], due: need.due }
  unhindered = try choose(Shortlist(shortlist.connection), request, lesson, pick)
  chosen = choose(shortlist, request, lesson, pick)
  if chosen == unhindered { return none }
  aim = if chosen is none { Aim.any_version(pick) } else { Aim.switch_back(unhindered) }
  Want { shortlist, lesson, request, aim }
}

// Whether this booking would do for the wanted lesson.
pub spec fn Want.accepts(self, booking: Booking) -> Bool {
  is_booking_for(booking, @lesson, @request)
    and (match @aim {
      :any_version(_) => @lesson.versions.has(booking.version)
      :switch_back(to) => @lesson.versions.get(to) == booking.version
      :hold(sooner) => booking == sooner or @lesson.versions.has(booking.version)
    })
}

// Whether it has the version that the card would select, or that Needed for would give.
pub spec fn Want.prefers(self, booking: Booking, others: Shortlist) -> Bool {
  match @aim {
    :any_version(pick) => any at in 0..@lesson.versions.size {
      is_choice(at, pick, others, @request, @lesson) and booking.version == @lesson.versions[at]
    }
    :switch_back(to) => @lesson.versions.get(to) == booking.version
    :hold(sooner) => if can_take(others, sooner) {
      booking == sooner
    } else {
      is_next_best(booking, sooner, others.bookings, others.connection)
    }
  }
}

// What the lesson would get beside these others, or none if they leave no room for it.
pub fn Want.booking_beside(self, others: Shortlist) -> Booking? {
  claim if result is some(booking) {
    @accepts(booking) and can_take(others, booking) and @prefers(booking, others)
  }

  claim every booking: Booking {
    if @accepts(booking) and can_take(others, booking) { result is not none }
  }

  position = match @aim {
    :any_version(pick) => try choose(others, @request, @lesson, pick)
    :switch_back(to) => to
    :hold(sooner) => return best_fit(others, sooner)
  }

  :offered(offer) = consider(others, @request, @lesson, @lesson.versions[position]) else return none
  offer.booking
}
