// What's kept in the browser. A shortlist is saved as bare entries, and loaded by adding them one
// at a time, so nothing that's been saved can get past the rules.
import json { Json }
import ../rules/booking { Booking, Session }
import ../rules/calendar { Day }
import ../rules/connection { Connection }
import ../rules/shortlist { Shortlist }
import ./library
import ./stations { Station }

data Entry is Json { lesson: Text, version: Size, pupil: Text, due: Day, sessions: List<Session> }
data Household is Json { connection: Connection, entries: List<Entry> }

pub type Saved { households: Map<Text, Household> = Map() }
pub Saved is Json

pub fn Saved.new() -> Saved { Saved {} }

pub fn Saved.shortlist(self, station: Station) -> Shortlist {
  household = @households.get(station.id) else return Shortlist(station.connection)
  var shortlist = Shortlist(household.connection)
  for entry in household.entries {
    if station.pupils.has(entry.pupil) and entry.booking() is some(booking) {
      _ = shortlist.add(booking)
    }
  }

  shortlist
}

// What the teacher has to be told about the lessons that didn't load as they were saved.
pub fn Saved.notices(self, station: Station) -> List<Text> { [] }

pub fn Saved.keep(edit self, station: Station, shortlist: Shortlist) {
  @households[station.id] = Household {
    connection: shortlist.connection,
    entries: shortlist.bookings.map(entry_for),
  }
}

fn Entry.booking(self) -> Booking? {
  lesson = try library.find(@lesson)
  version = try lesson.versions.get(@version)
  Booking { pupil: @pupil, lesson, version, due: @due, sessions: @sessions }
}

fn entry_for(booking: Booking) -> Entry {
  Entry {
    lesson: booking.lesson.id,
    version: booking.lesson.versions.find(booking.version)
      else panic("it isn't one of the lesson's versions"),
    pupil: booking.pupil,
    due: booking.due,
    sessions: booking.sessions,
  }
}
