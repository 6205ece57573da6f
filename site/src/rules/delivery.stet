// Works out the day on which each part of a booking arrives.
import ./booking { Booking }
import ./calendar { Day, TimeOfDay }
import ./connection { Connection }
import ./lesson { Medium, Version }
import ./satellite
import ./shortlist { Shortlist, can_take, downloads_finish_on_time }

pub type Route =
  | satellite(megabytes: u16, medium: Medium)
  | radio(start: TimeOfDay, minutes: u8)
  | mail

pub data Delivery { part: Text, route: Route, day: Day }

// A booking, and when its parts come.
pub type Schedule { pub readonly booking: Booking, pub readonly deliveries: List<Delivery> }
  // There's a delivery for every part, and none is after the due date.
  claim @deliveries.size == part_count(@booking.version)
  claim every delivery in @deliveries { delivery.day <= @booking.due }
  // No child hears a lesson that needs pictures before they're in the house.
  claim if @booking.lesson.needs_pictures {
    every heard in @deliveries {
      every seen in @deliveries {
        if heard.route is :radio(_, _) { not seen.has_pictures_after(heard.day) }
      }
    }
  }

// Whether this part has pictures that a child could still be waiting for at some time on that day.
spec fn Delivery.has_pictures_after(self, day: Day) -> Bool {
  match @route {
    :satellite(_, medium) => medium != :audio and @day > day
    :mail => @day >= day
    :radio(_, _) => false
  }
}

spec fn part_count(version: Version) -> Int {
  version.downloads.size + version.episodes.size + version.packs.size
}

// The day that the last part arrives.
pub fn Schedule.complete_on(self) -> Day {
  claim result <= @booking.due
  claim every delivery in @deliveries { delivery.day <= result }

  var last: Day = 1
  for delivery in @deliveries { last = max(last, delivery.day) }

  last
}

// No broadcast comes before the first session, and no picture that's needed comes after it.
spec fn keeps_pictures_first(booking: Booking, delivery: Delivery) -> Bool {
  first = booking.sessions.first() else return delivery.route is not :radio(_, _)
  if delivery.route is :radio(_, _) { return delivery.day >= first.day }
  not (booking.lesson.needs_pictures and delivery.has_pictures_after(first.day))
}

// `ahead` is the number of megabytes that the dish has to fetch first.
fn schedule(booking: Booking, connection: Connection, ahead: Int) -> Schedule {
  proved require booking.is_sound(connection)
  require ahead + booking.version.megabytes()
    <= connection.nightly_megabytes * booking.downloads_due()
  claim result.booking == booking

  version = booking.version
  var deliveries = List<Delivery>(), fetched = ahead
  for at, download in version.downloads {
    invariant deliveries.all(delivery => keeps_pictures_first(booking, delivery))
    invariant fetched + version.downloads[at..].sum(rest => Int(rest.megabytes))
      == ahead + version.total_megabytes()

    fetched += download.megabytes
    day = satellite.finishing_day(fetched, connection.nightly_megabytes)
      else panic("it was booked too late")
    route = Route.satellite(download.megabytes, download.medium)
    deliveries.push(Delivery { part: download.name, route, day })
  }

  for at, session in booking.sessions {
    route = Route.radio(session.start, session.minutes)
    deliveries.push(Delivery { part: version.episodes[at].name, route, day: session.day })
  }

  for pack in version.packs {
    invariant deliveries.all(delivery => keeps_pictures_first(booking, delivery))

    day = connection.landing(pack) else panic("it was booked with no plane")
    deliveries.push(Delivery { part: pack.name, route: :mail, day })
  }

  Schedule { booking, deliveries }
}

// When a booking would arrive, if it were added.
pub fn forecast(shortlist: Shortlist, booking: Booking) -> Schedule {
  proved require can_take(shortlist, booking)
  claim result.booking == booking

  schedule(booking, shortlist.connection, satellite.megabytes_ahead_of(shortlist.bookings, booking))
}

// When everything on the shortlist arrives.
pub fn schedules(shortlist: Shortlist) -> List<Schedule> {
  claim result.map(found => found.booking) == shortlist.bookings

  queue = shortlist.queue()
  var found = List<Schedule>()
  for booking in shortlist.bookings {
    turn = queue.find(booking) else panic("it isn't in the queue")

    // This is why what's ahead of a booking never makes it late.
    proof downloads_finish_on_time(shortlist, turn)
    ahead = queue[..turn].sum(other => other.version.megabytes())
    found.push(schedule(booking, shortlist.connection, ahead))
  }

  found
}

pub fn schedule_of(shortlist: Shortlist, lesson_id: Str) -> Schedule? {
  position = try shortlist.bookings.find_where(booking => booking.lesson.id == lesson_id)
  schedules(shortlist)[position]
}
