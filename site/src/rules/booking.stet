// A booking is one version of a lesson, promised to one or more pupils by a due date.
import json { Json }
import ./calendar { Day, weekday_of }
import ./connection { Connection }
import ./lesson { AirTime, Episode, Lesson, Version }

// A time that the household has to be at the radio.
pub data Session { day: Day, start: AirTime, minutes: u8 }
pub Session is Json

// Brothers and sisters, in their station's order.
pub type Pupils = List<Text> where it.size > 0

pub data Booking {
  pupils: Pupils,
  lesson: Lesson,
  version: Version,
  due: Day,
  // There's one for each of the version's episodes.
  sessions: List<Session> = [],
}

pub fn Session.end(self) -> Int { @start + @minutes }

// One broadcast may start at the very minute that another ends.
pub fn Session.overlaps(self, other: Session) -> Bool {
  @day == other.day and @start < other.end() and other.start < @end()
}

spec fn is_on_air(session: Session, minute_of_month: Int) -> Bool {
  0 <= minute_of_month - (session.day * 24 * 60 + session.start) < session.minutes
}

// Nobody is asked to listen to two things at once.
pub proof fn sharing_a_minute_is_overlapping(first: Session, second: Session, minute: Int) {
  claim if is_on_air(first, minute) and is_on_air(second, minute) { first.overlaps(second) }
}

pub fn Session.is_airing_of(self, episode: Episode) -> Bool {
  @minutes == episode.minutes
    and episode.slots.any(slot => slot.weekday == weekday_of(@day) and slot.start == @start)
}

// Whether these sessions hear every episode by the due date, in order and on separate days.
pub fn hears_all(sessions: [Session], episodes: [Episode], due: Day) -> Bool {
  sessions.size == episodes.size
    and (every i in 0..sessions.size {
      sessions[i].is_airing_of(episodes[i]) and sessions[i].day <= due
    })
    and (every later in 0..sessions.size {
      every earlier in 0..later { sessions[earlier].day < sessions[later].day }
    })
}

pub fn Booking.minutes_on(self, day: Day) -> Int {
  claim result >= 0
  claim result
    == @sessions.filter(session => session.day == day).sum(session => Int(session.minutes))

  @sessions.sum(session => if session.day == day { Int(session.minutes) } else { 0 })
}

pub fn Booking.clashes_with(self, other: Session) -> Bool {
  @sessions.any(session => session.overlaps(other))
}

// Whether this is that booking still, whoever it's now for.
pub fn Booking.is_same_but_for_names(self, was: Booking) -> Bool {
  self == Booking { ..was, pupils: @pupils }
}

// A broadcast is live, so a lesson that needs pictures has to have them by its first one.
fn Booking.pictures_needed_on(self) -> Day? {
  if @lesson.needs_pictures { (try @sessions.first()).day } else { none }
}

// Downloads come overnight, so slides can finish on the very day of their broadcast.
pub fn Booking.downloads_due(self) -> Day {
  if @version.downloads_pictures() and @pictures_needed_on() is some(day) { day } else { @due }
}

// Whether the booking keeps the rules that don't depend on what else is booked.
pub fn Booking.is_sound(self, connection: Connection) -> Bool {
  @lesson.works_as(@version)
    and hears_all(@sessions, @version.episodes, @due)
    and @version.packs.all(pack => connection.lands_by(pack, @due))
    and (if @pictures_needed_on() is some(day) {
      @version.packs.all(pack => connection.lands_before(pack, day))
    } else {
      true
    })
}

test "broadcasts that only touch don't overlap" {
  nine = Session { day: 1, start: 540, minutes: 20 }
  expect nine.overlaps(Session { ..nine, start: 559 })
  expect not nine.overlaps(Session { ..nine, start: 560 })
  expect not nine.overlaps(Session { ..nine, day: 8 })
}
