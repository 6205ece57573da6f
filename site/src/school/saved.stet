// What's kept in the browser. A shortlist is saved as bare entries, and loaded by rebooking them,
// so nothing that's been saved can get past the rules.
import json { Json }
import ../rules/booking { Booking, Session }
import ../rules/calendar { Day }
import ../rules/connection { Connection }
import ../rules/lesson { Lesson }
import ../rules/rebooking { fate_of, rebook }
import ../rules/shortlist { Shortlist }
import ../wording
import ./library
import ./stations { Station }

// `version` is a version's number. Early builds saved its position, which the numbers began as.
data Entry is Json { lesson: Text, version: Size, pupil: Text, due: Day, sessions: List<Session> }

data Household is Json {
  connection: Connection,
  entries: List<Entry>,
  // These outlast the entries that they're about, until the teacher dismisses them.
  notices: List<Text> = [],
}

pub type Saved { households: Map<Text, Household> = Map() }
pub Saved is Json

pub fn Saved.new() -> Saved { Saved {} }

pub fn Saved.shortlist(self, station: Station) -> Shortlist {
  household = @households.get(station.id) else return Shortlist(station.connection)
  rebook(household.entries.filter_map(entry => entry.booking(station)), household.connection)
}

// What the teacher has to be told about the lessons that didn't load as they were saved.
pub fn Saved.notices(self, station: Station) -> List<Text> {
  household = @households.get(station.id) else return []
  loaded = @shortlist(station)
  household.notices + household.entries.filter_map(entry => entry.notice(station, loaded))
}

pub fn Saved.keep(edit self, station: Station, shortlist: Shortlist) {
  @households[station.id] = Household {
    connection: shortlist.connection,
    entries: shortlist.bookings.map(entry_for),
    notices: @notices(station),
  }
}

pub fn Saved.dismiss_notices(edit self, station: Station) {
  // The old entries have to go too, or they'd give the same notices again.
  @keep(station, @shortlist(station))
  @households[station.id].notices.clear()
}

fn Entry.booking(self, station: Station) -> Booking? {
  if not station.pupils.has(@pupil) { return none }
  @booking_of(try library.find(@lesson))
}

fn Entry.booking_of(self, lesson: Lesson) -> Booking? {
  // The order of the versions doesn't come into it.
  claim (result is none) == lesson.versions.all(version => version.number != @version)
  claim if result is some(booking) {
    booking.lesson == lesson
      and lesson.versions.has(booking.version)
      and booking.version.number == @version
      and (booking.pupil, booking.due) == (@pupil, @due)
      and booking.sessions == @sessions
  }

  version = try lesson.versions.first_where(version => version.number == @version)
  Booking { pupil: @pupil, lesson, version, due: @due, sessions: @sessions }
}

fn Entry.notice(self, station: Station, loaded: Shortlist) -> Text? {
  booking = @booking(station)
    else return wording.unrecognised(library.find(@lesson)?.title else @lesson, @pupil)
  wording.refitted(booking, fate_of(booking, loaded))
}

fn entry_for(booking: Booking) -> Entry {
  require booking.lesson.versions.has(booking.version)

  Entry {
    lesson: booking.lesson.id,
    version: booking.version.number,
    pupil: booking.pupil,
    due: booking.due,
    sessions: booking.sessions,
  }
}
