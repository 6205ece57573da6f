// Fits bookings to a connection, when it has changed or when they've been loaded.
import ./booking { Booking, Session }
import ./connection { Connection }
import ./lesson { Version }
import ./offers { Request, consider }
import ./shortlist { Shortlist }

pub fn rebook(bookings: [Booking], connection: Connection) -> Shortlist {
  claim result.connection == connection

  // Whatever still fits as it is goes in first, so that a substitute can't take its place.
  var rebooked = Shortlist(connection), stranded = List<Booking>()
  for booking in bookings {
    if not rebooked.add(booking) { stranded.push(booking) }
  }

  for booking in stranded {
    if substitute(rebooked, booking) is some(other) { _ = rebooked.add(other) }
  }

  rebooked
}

// Tries the same version at other times, then the lighter ones, and only then a richer one.
fn substitute(shortlist: Shortlist, booking: Booking) -> Booking? {
  (request, versions) =
    (Request { pupil: booking.pupil, due: booking.due }, booking.lesson.versions)
  position = try versions.find(booking.version)
  for version in versions[position..] + versions[..position].reversed() {
    if consider(shortlist, request, booking.lesson, version) is :offered(offer) {
      return offer.booking
    }
  }

  none
}

pub type Fate = unchanged | moved_broadcast(List<Session>) | switched(Version) | dropped

pub fn fate_of(booking: Booking, rebooked: Shortlist) -> Fate {
  now = rebooked.bookings.first_where(other => other.lesson.id == booking.lesson.id)
    else return :dropped
  if now.version != booking.version { return :switched(now.version) }
  if now.sessions != booking.sessions { :moved_broadcast(now.sessions) } else { :unchanged }
}
