// A slow model of the rules, which lives through the month a day at a time. It shares no code with
// them, only their plain data, so keep it that way. against_model.tests compares the two.
//
// Its shortlist is `booked`, which has the bookings in the order that they went on.
import ./booking { Booking, Session }
import ./calendar { Day }
import ./connection { Connection }
import ./delays { Delay }
import ./lesson { Episode, Lesson, Pack, Version }

// The dish, the radio and the plane

data Job { due: Int, lesson_due: Int, left: Int, finished: Int = 1 }

fn job_for(lesson: Lesson, version: Version, due: Day, first_heard: Int?) -> Job {
  has_slides = version.downloads.any(download => download.medium != :audio)
  Job {
    due: if lesson.needs_pictures and has_slides { first_heard else due } else { due },
    lesson_due: due,
    left: version.downloads.sum(download => Int(download.megabytes)),
  }
}

fn jobs_for(booked: [Booking]) -> List<Job> {
  booked.map(booking => {
    first_heard = booking.sessions.map(session => Int(session.day)).min()
    job_for(booking.lesson, booking.version, booking.due, first_heard)
  })
}

// Returns the day that each job finishes, or none if any would be late.
fn run_the_dish(take jobs: List<Job>, nightly: Int) -> List<Int>? {
  for night in 1..=28 {
    var budget = nightly
    for i in List.filled_by(jobs.size, i => i).sorted_by(i => (jobs[i].due, jobs[i].lesson_due)) {
      taken = min(budget, jobs[i].left)
      budget -= taken
      jobs[i].left -= taken
      if taken > 0 { jobs[i].finished = night }
    }
  }

  if jobs.any(job => job.left > 0 or job.finished > job.due) { return none }
  jobs.map(job => job.finished)
}

// The night that each booking's downloads finish.
pub fn download_nights(connection: Connection, booked: [Booking]) -> List<Int> {
  run_the_dish(jobs_for(booked), connection.nightly_megabytes) else panic("one is late")
}

fn is_radio_free(booked: [Booking], limit: Int, day: Int, start: Int, minutes: Int) -> Bool {
  var busy = List<Int>()
  for session in booked.flat_map(booking => booking.sessions) {
    if session.day != day { continue }
    for minute in 0..Int(session.minutes) { busy.push(session.start + minute) }
  }

  busy.size + minutes <= limit and not busy.any(minute => start <= minute < start + minutes)
}

// Every choice of days on which the episodes could be heard, with the earliest first.
fn days_to_listen(
  booked: [Booking],
  limit: Int,
  episodes: [Episode],
  after: Int,
) -> List<List<Int>> {
  episode = episodes.first() else return [[]]
  var choices = List<List<Int>>()
  for day in after + 1..=28 {
    for slot in episode.slots {
      if (day - 1) % 7 != Int(slot.weekday) { continue }
      if not is_radio_free(booked, limit, day, slot.start, episode.minutes) { continue }
      for rest in days_to_listen(booked, limit, episodes[1..], day) { choices.push([day] + rest) }
    }
  }

  choices
}

fn heard_on(days: [Int], version: Version, take booking: Booking) -> Booking {
  (booking.version, booking.sessions) = (version, [])
  for i, day in days {
    episode = version.episodes[i]
    slot = episode.slots.first_where(slot => Int(slot.weekday) == (day - 1) % 7)
      else panic("it's off the air")
    booking.sessions.push(Session { day, start: slot.start, minutes: episode.minutes })
  }

  booking
}

fn wait_for_plane(connection: Connection, pack: Pack) -> Int? {
  var day = Int(try connection.mail_day) + 1
  while day < pack.ready or day < connection.airstrip_opens { day += 7 }

  day
}

// Offers

pub data Arrival { heard: List<Int>, complete: Int }

// When a version would come beside what's booked, or none if it can't be offered.
pub fn arrival(
  connection: Connection,
  booked: [Booking],
  lesson: Lesson,
  version: Version,
  due: Day,
) -> Arrival? {
  if booked.any(booking => booking.lesson.id == lesson.id) { return none }
  pictures = version.packs.size + version.downloads.count(download => download.medium != :audio)
  if lesson.needs_pictures and pictures == 0 { return none }

  var landed = 0
  for pack in version.packs { landed = max(landed, try wait_for_plane(connection, pack)) }

  for heard in days_to_listen(booked, connection.listening_minutes, version.episodes, 0) {
    if lesson.needs_pictures and heard.any(day => day <= landed) { continue }
    jobs = jobs_for(booked) + [job_for(lesson, version, due, heard.min())]
    finished = run_the_dish(jobs, connection.nightly_megabytes) else continue
    complete = max(max(finished[booked.size], landed), heard.max() else 1)
    if complete <= due { return Arrival { heard, complete } }
  }

  none
}

// Whether a booking can go on just as it is.
fn still_fits(connection: Connection, booked: [Booking], booking: Booking) -> Bool {
  if booking.sessions.any(session => session.day > booking.due) { return false }
  for pack in booking.version.packs {
    landed = wait_for_plane(connection, pack) else return false
    is_heard_too_soon = booking.sessions.any(session => session.day <= landed)
    if landed > booking.due or (booking.lesson.needs_pictures and is_heard_too_soon) {
      return false
    }
  }

  limit = connection.listening_minutes
  booking.sessions.all(
    session => is_radio_free(booked, limit, session.day, session.start, session.minutes)
  ) and run_the_dish(jobs_for(booked + [booking]), connection.nightly_megabytes) is not none
}

// The lesson in the first of these versions that would arrive.
fn first_of(
  versions: [Version],
  connection: Connection,
  booked: [Booking],
  asked: Booking,
) -> Booking? {
  for version in versions {
    found = arrival(connection, booked, asked.lesson, version, asked.due) else continue
    return heard_on(found.heard, version, asked)
  }

  none
}

fn lighter_then_richer(was: Booking) -> List<Version> {
  var lighter = List<Version>(), richer = List<Version>()
  for version in was.lesson.versions {
    if version == was.version or not lighter.is_empty() {
      lighter.push(version)
    } else {
      richer.insert(0, version)
    }
  }

  lighter + richer
}

// What a card would add. `asked` has the version that's picked.
pub fn selected(connection: Connection, booked: [Booking], asked: Booking) -> Booking? {
  first_of([asked.version] + asked.lesson.versions, connection, booked, asked)
}

// Delays

// The day that each lesson's last part comes, by its id.
fn completions(connection: Connection, booked: [Booking]) -> Map<Text, Int> {
  finished = download_nights(connection, booked)
  var found = Map<Text, Int>()
  for i, booking in booked {
    landed = booking.version.packs.filter_map(pack => wait_for_plane(connection, pack)).max() else 1
    heard = booking.sessions.map(session => Int(session.day)).max() else 1
    found[booking.lesson.id] = max(finished[i], max(landed, heard))
  }

  found
}

// What's later once these bookings have gone on, each in place of any that its lesson had.
pub fn delays(connection: Connection, booked: [Booking], changed: [Booking]) -> List<Delay> {
  others = booked.filter(other => not changed.any(booking => booking.lesson == other.lesson))
  (before, after) = (completions(connection, booked), completions(connection, others + changed))
  others.sorted_by(other => other.due).filter_map(other => {
    (id, title) = (other.lesson.id, other.lesson.title)
    if after[id] <= before[id] { return none }
    Delay { lesson_id: id, title, was: before[id], now: after[id] }
  })
}

// A change of connection

pub fn rebook(connection: Connection, listed: [Booking]) -> List<Booking> {
  var booked = List<Booking>(), stranded = List<Booking>()
  for was in listed {
    if still_fits(connection, booked, was) { booked.push(was) } else { stranded.push(was) }
  }

  for was in stranded {
    booked.push(first_of(lighter_then_richer(was), connection, booked, was) else continue)
  }

  booked
}

// Needed for

// What a listed lesson is asked to become, when this pupil needs it by this date.
pub fn needed(was: Booking, pupil: Str, due: Day, household: [Text]) -> Booking {
  pupils = household.filter(name => name == pupil or was.pupils.has(name))
  Booking { ..was, pupils, due: min(was.due, due) }
}

fn brought_forward(connection: Connection, others: [Booking], asked: Booking) -> Booking? {
  if still_fits(connection, others, asked) { return asked }
  first_of(lighter_then_richer(asked), connection, others, asked)
}

// Returns none if it's refused.
pub fn hold(
  connection: Connection,
  booked: [Booking],
  was: Booking,
  asked: Booking,
) -> List<Booking>? {
  if asked.due == was.due { return in_place_of(was, asked, booked) }
  others = booked.filter(other => other != was)
  others + [try brought_forward(connection, others, asked)]
}

fn in_place_of(was: Booking, now: Booking, booked: [Booking]) -> List<Booking> {
  booked.map(other => if other == was { now } else { other })
}

// Change

// `asked` has the new pupils, date and version, and the old airings. Returns none if it's blocked.
pub fn revise(
  connection: Connection,
  booked: [Booking],
  was: Booking,
  asked: Booking,
) -> List<Booking>? {
  is_same_version = asked.version == was.version
  if is_same_version and asked.due == was.due { return in_place_of(was, asked, booked) }
  others = booked.filter(other => other != was)
  if is_same_version and still_fits(connection, others, asked) { return others + [asked] }
  others + [try first_of([asked.version], connection, others, asked)]
}

// Make room

fn on_the_card(
  connection: Connection,
  others: [Booking],
  asked: Booking,
  is_listed: Bool,
) -> Booking? {
  if is_listed {
    brought_forward(connection, others, asked)
  } else {
    selected(connection, others, asked)
  }
}

// Each changed booking, with what the wanted lesson gets.
pub fn ways(connection: Connection, booked: [Booking], asked: Booking) -> List<(Booking, Booking)> {
  is_listed = booked.any(other => other.lesson == asked.lesson)
  rest = booked.filter(other => other.lesson != asked.lesson)
  now = on_the_card(connection, rest, asked, is_listed)
  alone = on_the_card(connection, [], asked, is_listed) else return []
  if now is some(offer) and (is_listed or offer.version == alone.version) { return [] }

  var moves = List<(Booking, Booking)>(), switches = List<(Booking, Booking)>()
  for was in rest.sorted_by(booking => booking.due) {
    others = rest.filter(other => other != was)
    found = changes_to_try(connection, others, was).filter_map(changed => {
      wanted = try on_the_card(connection, others + [changed], asked, is_listed)
      if now is none or wanted.version == alone.version { (changed, wanted) } else { none }
    })

    way = found.first() else continue
    if way.0.version == was.version { moves.push(way) } else { switches.push(way) }
  }

  moves + switches
}

// Everything that a booking could become beside the others, in the order that it's tried.
fn changes_to_try(connection: Connection, others: [Booking], was: Booking) -> List<Booking> {
  var found = List<Booking>()
  for version in lighter_then_richer(was) {
    if arrival(connection, others, was.lesson, version, was.due) is none { continue }
    for days in days_to_listen(others, connection.listening_minutes, version.episodes, 0) {
      changed = heard_on(days, version, was)
      if still_fits(connection, others, changed) { found.push(changed) }
    }
  }

  found
}
