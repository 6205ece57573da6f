// Works out the day on which each part of a booking arrives.
import ./booking { Booking }
import ./calendar { Day, TimeOfDay }
import ./connection { Connection }
import ./lesson { Medium, Pack, Version }
import ./satellite
import ./shortlist { Shortlist, can_take, is_added_last_for_its_day }

part proofs/delivery

pub type Route =
  | satellite(megabytes: u16, medium: Medium)
  | radio(start: TimeOfDay, minutes: u8)
  | mail

pub data Delivery { part: Text, route: Route, day: Day }

// A booking, and when its parts come.
pub type Schedule { pub readonly booking: Booking, pub readonly deliveries: List<Delivery> }
  // There's a delivery for every part, and none is after the due date.
  claim @deliveries.size == part_count(@booking.version)
  claim every delivery in @deliveries { delivery.day <= @booking.due }
  // No lesson that needs pictures is broadcast before they're in the house.
  claim if @booking.lesson.needs_pictures {
    every heard in @deliveries {
      every seen in @deliveries {
        if heard.route is :radio(_, _) { not seen.has_pictures_after(heard.day) }
      }
    }
  }

// Whether this part has pictures that a child could still be waiting for at some time on that day.
pub spec fn Delivery.has_pictures_after(self, day: Day) -> Bool {
  match @route {
    :satellite(_, medium) => medium != :audio and @day > day
    :mail => @day >= day
    :radio(_, _) => false
  }
}

pub spec fn Schedule.has_last_pictures_on(self, day: Day) -> Bool {
  days = @deliveries
    .filter(part => part.route is :satellite(_, :video | :pictures) | :mail)
    .map(part => part.day)
  days.has(day) and days.all(other => other <= day)
}

// For a recording that comes before pictures that it needs, the day that the last of them comes.
pub fn Schedule.wait_until(self, part: Delivery) -> Day? {
  claim (result is not none)
    == (@booking.lesson.needs_pictures
      and part.route is :satellite(_, :audio)
      and @deliveries.any(seen => seen.has_pictures_after(part.day)))
  claim if result is some(day) { @has_last_pictures_on(day) }

  if not @booking.lesson.needs_pictures or part.route is not :satellite(_, :audio) { return none }
  awaited = @deliveries.filter(other => {
    is_later_file = other.route is :satellite(_, :video | :pictures) and other.day > part.day
    is_later_file or (other.route == :mail and other.day >= part.day)
  })

  awaited.map(other => other.day).max()
}

spec fn part_count(version: Version) -> Int {
  version.downloads.size + version.episodes.size + version.packs.size
}

// The day that the last part arrives.
pub fn Schedule.complete_on(self) -> Day {
  claim result <= @booking.due
  claim if @deliveries.is_empty() { result == 1 }
  claim @deliveries.is_empty() or @deliveries.any(delivery => delivery.day == result)
  claim every delivery in @deliveries { delivery.day <= result }

  var last: Day = 1
  for delivery in @deliveries { last = max(last, delivery.day) }

  last
}

// No broadcast comes before the first session, and no picture that's needed comes after it.
spec fn keeps_pictures_first(booking: Booking, delivery: Delivery) -> Bool {
  first = booking.sessions.first() else return delivery.route is not :radio(_, _)
  if delivery.route is :radio(_, _) { return delivery.day >= first.day }
  not (booking.lesson.needs_pictures and delivery.has_pictures_after(first.day))
}

// Whether each part is listed for the very day that it comes, when the dish has `ahead` megabytes
// to fetch first.
spec fn Schedule.is_exact(self, connection: Connection, ahead: Int) -> Bool {
  every at, delivery in @deliveries { is_exact_part(delivery, at, @booking, connection, ahead) }
}

pub spec fn Schedule.is_exact_if_added_to(self, shortlist: Shortlist) -> Bool {
  @is_exact(shortlist.connection, satellite.total_ahead_if_added(shortlist.bookings, @booking))
}

// The downloads are listed first, then the broadcasts, and then the packs.
spec fn is_exact_part(
  delivery: Delivery,
  at: Int,
  booking: Booking,
  connection: Connection,
  ahead: Int,
) -> Bool {
  (version, nightly) = (booking.version, connection.nightly_megabytes)
  if version.downloads.get(at) is some(file) {
    needed = ahead + version.downloads[..at + 1].sum(download => Int(download.megabytes))
    return delivery.part == file.name
      and delivery.route == :satellite(file.megabytes, file.medium)
      and nightly * (delivery.day - 1) < needed <= nightly * delivery.day
  }

  number = at - version.downloads.size
  if booking.sessions.get(number) is some(session)
      and version.episodes.get(number) is some(episode) {
    return delivery == Delivery {
      part: episode.name,
      route: :radio(session.start, episode.minutes),
      day: session.day,
    }
  }

  pack = version.packs.get(number - version.episodes.size) else return false
  delivery.part == pack.name
    and delivery.route == :mail
    and connection.landing(pack) == delivery.day
}

// `ahead` is the number of megabytes that the dish has to fetch first.
fn schedule(booking: Booking, connection: Connection, ahead: Int) -> Schedule {
  proved require booking.is_sound(connection)
  proved require ahead >= 0
  proved require ahead + booking.version.total_megabytes()
    <= connection.nightly_megabytes * booking.downloads_due()
  claim result.booking == booking and result.is_exact(connection, ahead)

  version = booking.version
  var deliveries = List<Delivery>(), fetched = ahead
  for at, download in version.downloads {
    invariant fetched == ahead + version.downloads[..at].sum(done => Int(done.megabytes))
    invariant every i, delivery in deliveries {
      is_exact_part(delivery, i, booking, connection, ahead)
    }

    invariant deliveries.all(delivery => keeps_pictures_first(booking, delivery))
    invariant fetched + version.downloads[at..].sum(rest => Int(rest.megabytes))
      == ahead + version.total_megabytes()

    fetched += download.megabytes
    day = satellite.finishing_day(fetched, connection.nightly_megabytes)
      else panic("it was booked too late")
    route = Route.satellite(download.megabytes, download.medium)
    deliveries.push(Delivery { part: download.name, route, day })
  }

  for at, session in booking.sessions {
    invariant every i, delivery in deliveries {
      is_exact_part(delivery, i, booking, connection, ahead)
    }

    route = Route.radio(session.start, session.minutes)
    deliveries.push(Delivery { part: version.episodes[at].name, route, day: session.day })
  }

  for pack in version.packs {
    invariant every i, delivery in deliveries {
      is_exact_part(delivery, i, booking, connection, ahead)
    }

    invariant deliveries.all(delivery => keeps_pictures_first(booking, delivery))

    day = connection.landing(pack) else panic("it was booked with no plane")
    deliveries.push(Delivery { part: pack.name, route: :mail, day })
  }

  Schedule { booking, deliveries }
}

// When a booking would arrive, if it were added.
pub fn forecast(shortlist: Shortlist, booking: Booking) -> Schedule {
  proved require can_take(shortlist, booking)

  // It would take trillions of files for a sum to overflow.
  claim never panics except [prelude.Slice.sum]
  claim result.booking == booking and result.is_exact_if_added_to(shortlist)

  schedule(booking, shortlist.connection, satellite.megabytes_ahead_of(shortlist.bookings, booking))
}

// When everything on the shortlist arrives.
pub fn schedules(shortlist: Shortlist) -> List<Schedule> {
  claim never panics except [prelude.Slice.sum]
  claim result.map(found => found.booking) == shortlist.bookings
  claim every place, found in result {
    found.is_exact(shortlist.connection, satellite.total_ahead_at(shortlist.bookings, place))
  }

  queue = shortlist.queue()
  var found = List<Schedule>()
  for place, booking in shortlist.bookings {
    invariant found.size == place

    turn = queue.find(booking) else panic("it isn't in the queue")
    ahead = queue[..turn].sum(other => other.version.megabytes())
    prove ahead == satellite.total(queue[..turn])
    proof queue_is_in_turn(shortlist, place, turn)

    // This is why what's ahead of a booking never makes it late.
    proof satellite.front_is_due_first(queue, turn + 1, booking.downloads_due())
    prove satellite.total_due_by(queue, booking.downloads_due())
      == satellite.total_due_by(shortlist.bookings, booking.downloads_due())
    found.push(schedule(booking, shortlist.connection, ahead))
  }

  found
}

// The size of the files that a schedule says have come by the end of a day.
spec fn Schedule.megabytes_by(self, day: Day) -> Int {
  @deliveries.sum(delivery => delivery.megabytes_by(day))
}

spec fn Delivery.megabytes_by(self, day: Day) -> Int {
  if @route is :satellite(megabytes, _) and @day <= day { Int(megabytes) } else { 0 }
}

// Whatever the order of the queue, no family is told to expect more than the dish could have
// fetched.
pub proof fn no_download_is_promised_too_soon(shortlist: Shortlist, day: Day) {
  spec budget = shortlist.connection.nightly_megabytes * day
  spec all = schedules(shortlist)
  claim all.sum(found => found.megabytes_by(day)) <= budget

  spec queue = shortlist.queue()
  prove every place, found in all {
    found.megabytes_by(day) <= share_of(found.booking, queue, budget)
  } by {
    spec turn = queue.find(found.booking) else 0
    queue_is_in_turn(shortlist, place, turn)
    files_come_within_budget(
      found,
      shortlist.connection,
      satellite.total(queue[..turn]),
      day,
      found.deliveries.size,
    )
  }

  prove all.sum(found => share_of(found.booking, queue, budget))
    == shortlist.bookings.sum(booking => share_of(booking, queue, budget))
  shares_fit_budget(queue, budget, queue.size)
}

// The dates on a lesson's card are the ones that it has once it's added.
pub proof fn an_offer_keeps_its_dates(before: Shortlist, offer: Schedule, after: Shortlist) {
  spec booking = offer.booking

  require offer.is_exact_if_added_to(before) and after.connection == before.connection
  require is_added_last_for_its_day(before.bookings, booking, after.bookings)

  claim schedules(after).has(offer)

  spec place = after.bookings.find(booking) else 0
  prove after.bookings[place] == booking
      and satellite.total_ahead_at(after.bookings, place)
        == satellite.total_ahead_if_added(before.bookings, booking) by {
    same_is_ahead_once_added(before, booking, after)
  }

  one_schedule_is_exact(
    schedules(after)[place],
    offer,
    after.connection,
    satellite.total_ahead_at(after.bookings, place),
  )
}

pub fn schedule_of(shortlist: Shortlist, lesson_id: Str) -> Schedule? {
  claim (result is none) == not shortlist.has(lesson_id)
  claim if result is some(found) {
    found.booking.lesson.id == lesson_id and schedules(shortlist).has(found)
  }

  position = try shortlist.place_of(lesson_id)
  schedules(shortlist)[position]
}
