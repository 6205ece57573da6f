// Changes one shortlisted lesson's due date, pupils or version, and leaves the others alone.
import ./booking { Booking }
import ./delivery { schedule_of }
import ./lesson { Version }
import ./offers { Obstacle, Outcome, Request, consider }
import ./shortlist { Shortlist }

pub type Revision = fits(Shortlist) | blocked(Obstacle)

// Gives what the shortlist would become. The lesson's own booking takes up no room.
pub fn revise(shortlist: Shortlist, place: Size, request: Request, version: Version) -> Revision {
  require place < shortlist.bookings.size

  was = shortlist.bookings[place]
  var revised = shortlist
  if version == was.version and request.due == was.due {
    revised.name_pupils(place, request.pupils)
    return :fits(revised)
  }

  _ = revised.remove(was.lesson.id)
  same_airings = Booking { ..was, pupils: request.pupils, due: request.due }
  if version == was.version and revised.add(same_airings) { return :fits(revised) }
  match consider(revised, request, was.lesson, version) {
    :offered(offer) => _ = revised.add(offer.booking)
    :blocked(obstacle) => return :blocked(obstacle)
  }

  :fits(revised)
}

// When the lesson would come, or what stops it.
pub fn Revision.outcome_for(self, lesson_id: Str) -> Outcome {
  match self {
    :fits(revised) => :offered(schedule_of(revised, lesson_id) else panic("it's still listed"))
    :blocked(obstacle) => :blocked(obstacle)
  }
}
