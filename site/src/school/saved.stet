// What's kept in the browser. A shortlist is saved as bare records of its bookings, and loaded by
// rebooking them, so nothing that's been saved can get past the rules.
import json { Json }
import ../note
import ../rules/booking { Booking, Pupils, Session }
import ../rules/calendar { Day }
import ../rules/connection { Connection }
import ../rules/lesson { Lesson }
import ../rules/offers { Request, any_version_fits }
import ../rules/rebooking { fate_of, rebook }
import ../rules/shortlist { Shortlist }
import ../wording
import ./library
import ./stations { Station }

// `version` is a version's number. Early builds saved its position, which the numbers began as.
data SavedBooking is Json {
  lesson: Text,
  version: Size,
  pupil: Text,
  // Any more pupils that it's for. Earlier builds only know the first.
  siblings: List<Text> = [],
  due: Day,
  sessions: List<Session>,
}

data Household {
  connection: Connection,
  bookings: List<SavedBooking>,
  // These outlast the bookings that they're about, until the teacher dismisses them.
  notices: List<Text> = [],
}

// The bookings keep the name that they've always been saved under.
Household is Json { bookings as "entries" }

// Both of these are by station id.
pub type Saved {
  households: Map<Text, Household> = Map(),
  // The note that was last printed or copied, until the teacher dismisses it.
  sent_notes: Map<Text, Text> = Map(),
}

pub Saved is Json

pub fn Saved.new() -> Saved { Saved {} }

pub fn Saved.shortlist(self, station: Station) -> Shortlist {
  // What was kept loads just as it was.
  claim every kept: Shortlist {
    if @holds(station, kept) { result == kept }
  }

  // Even one that has to be refitted is held to the household's own limits.
  claim result.connection == (@households.get(station.id)?.connection else station.connection)

  // A lesson that the school knows only comes off if there's no room for any version of it.
  claim if @households.get(station.id) is some(household) {
    every was in household.bookings.filter_map(stored => stored.booking(station)) {
      result.has(was.lesson.id)
        or not any_version_fits(result, Request { pupils: was.pupils, due: was.due }, was.lesson)
    }
  }

  household = @households.get(station.id) else return Shortlist(station.connection)
  rebook(household.bookings.filter_map(stored => stored.booking(station)), household.connection)
}

// What the teacher has to be told about the lessons that didn't load as they were saved, or that
// came off when the connection changed.
pub fn Saved.notices(self, station: Station) -> List<Text> {
  // Old notices stay, and there's a new one for each booking that isn't on the shortlist as saved.
  claim if @households.get(station.id) is some(household) {
    if @shortlist(station) returns loaded {
      result.size
          == household.notices.size
            + household.bookings.count(stored => not stored.is_on(loaded, station))
        and result[..household.notices.size] == household.notices
    }
  }

  household = @households.get(station.id) else return []
  loaded = @shortlist(station)
  household.notices + household.bookings.filter_map(stored => stored.notice(station, loaded))
}

pub fn Saved.keep(edit self, station: Station, shortlist: Shortlist) {
  claim if shortlist.bookings.all(booking => is_from_records(booking, station)) {
    @holds(station, shortlist)
  }

  // The old notices stay. If the connection has changed, a line follows for each lesson that's
  // gone.
  claim if (old self).notices(station) returns told and (old self).shortlist(station) returns was {
    gone = was.bookings.filter(booking => not shortlist.has(booking.lesson.id))
    added = if was.connection == shortlist.connection { [] } else { gone.map(wording.came_off) }
    @households.get(station.id) is some(household) and household.notices == told + added
  }

  // The teacher never has to remember which lessons a change of connection cost her.
  claim if (old self).shortlist(station) returns was and was.connection != shortlist.connection {
    every booking in was.bookings {
      shortlist.has(booking.lesson.id)
        or (@households.get(station.id) is some(household)
          and household.notices.any(notice => notice.contains(booking.lesson.title)))
    }
  }

  // No sent note is lost, and no other station is touched.
  claim @sent_notes == old @sent_notes
  claim every id: Text {
    id == station.id or @households.get(id) == (old @households).get(id)
  }

  var notices = @notices(station)
  before = @shortlist(station)
  if before.connection != shortlist.connection {
    lost = before.bookings.filter(booking => not shortlist.has(booking.lesson.id))
    notices += lost.map(wording.came_off)
  }

  @households[station.id] = Household {
    connection: shortlist.connection,
    bookings: shortlist.bookings.map(as_saved),
    notices,
  }

  proof bookings_read_back(shortlist.bookings, station)
}

pub fn Saved.dismiss_notices(edit self, station: Station) {
  claim if (old self).shortlist(station) returns loaded { @holds(station, loaded) }
  claim @sent_notes == old @sent_notes

  // The old bookings have to go too, or they'd give the same notices again.
  @keep(station, @shortlist(station))
  @households[station.id].notices.clear()
}

// With none, it forgets the station's note.
pub fn Saved.set_sent_note(edit self, station: Station, text: Text?) {
  claim @households == old @households
  claim every id: Text {
    @sent_notes.get(id) == (if id == station.id { text } else { (old @sent_notes).get(id) })
  }

  match text {
    some(sent) => @sent_notes[station.id] = sent
    none => _ = @sent_notes.swap_remove(station.id)
  }
}

// Comparing the words themselves means that no kind of change has to report itself.
pub fn Saved.has_note_changed(self, station: Station) -> Bool {
  @sent_notes.get(station.id) is some(sent) and sent != note.full_text(station, @shortlist(station))
}

spec fn Saved.holds(self, station: Station, shortlist: Shortlist) -> Bool {
  @households.get(station.id) is some(household)
    and household.connection == shortlist.connection
    and household.bookings.filter_map(stored => stored.booking(station)) == shortlist.bookings
}

spec fn is_from_records(booking: Booking, station: Station) -> Bool {
  booking.pupils.all(pupil => station.pupils.has(pupil))
    and library.find(booking.lesson.id) == booking.lesson
    and booking.lesson.versions.has(booking.version)
}

spec fn SavedBooking.is_on(self, loaded: Shortlist, station: Station) -> Bool {
  @booking(station) is some(booking) and loaded.bookings.has(booking)
}

proof fn bookings_read_back(bookings: [Booking], station: Station) {
  claim if bookings.all(booking => is_from_records(booking, station)) {
    bookings.map(as_saved).filter_map(stored => stored.booking(station)) == bookings
  } by {
    prove every booking in bookings { as_saved(booking).booking(station) == booking }
  }
}

fn SavedBooking.pupils(self) -> Pupils { [@pupil] + @siblings }

fn SavedBooking.booking(self, station: Station) -> Booking? {
  claim if result is some(booking) {
    is_from_records(booking, station) and as_saved(booking) == self
  }

  if not @pupils().all(pupil => station.pupils.has(pupil)) { return none }
  @booking_of(try library.find(@lesson))
}

fn SavedBooking.booking_of(self, lesson: Lesson) -> Booking? {
  // The order of the versions doesn't come into it.
  claim (result is none) == lesson.versions.all(version => version.number != @version)
  claim if result is some(booking) {
    booking.lesson == lesson
      and lesson.versions.has(booking.version)
      and booking.version.number == @version
      and (booking.pupils, booking.due) == (@pupils(), @due)
      and booking.sessions == @sessions
  }

  version = try lesson.versions.first_where(version => version.number == @version)
  Booking { pupils: @pupils(), lesson, version, due: @due, sessions: @sessions }
}

fn SavedBooking.notice(self, station: Station, loaded: Shortlist) -> Text? {
  claim (result is none) == @is_on(loaded, station)

  booking = @booking(station)
    else return wording.unrecognised(library.find(@lesson)?.title else @lesson, @pupils())
  wording.refitted(booking, fate_of(booking, loaded))
}

fn as_saved(booking: Booking) -> SavedBooking {
  require booking.lesson.versions.has(booking.version)

  SavedBooking {
    lesson: booking.lesson.id,
    version: booking.version.number,
    pupil: booking.pupils[0],
    siblings: booking.pupils[1..],
    due: booking.due,
    sessions: booking.sessions,
  }
}
