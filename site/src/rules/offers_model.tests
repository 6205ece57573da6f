// Compares offers and each kind of change with a slow model that lives through the month a day at a
// time. The model shares no code with the rules, so keep it that way.
import ../school/library
import ../school/versions { at, audio, radio, serial, with_pack, with_slides }
import ./booking { Booking, Session }
import ./calendar { Day, Weekday }
import ./connection { Connection }
import ./delays { Delay }
import ./delivery { schedules }
import ./holding { Need, hold }
import ./lesson { Episode, Lesson, Pack, Version }
import ./offers { Request, consider }
import ./rebooking { rebook }
import ./revising { revise }
import ./room { want_of }
import ./samples { lesson_of }
import ./search { knock_on }
import ./shortlist { Shortlist }

data Job { due: Int, lesson_due: Int, left: Int, finished: Int = 1 }

fn job_for(lesson: Lesson, version: Version, due: Day, first_heard: Int?) -> Job {
  has_slides = version.downloads.any(download => download.medium != :audio)
  Job {
    due: if lesson.needs_pictures and has_slides { first_heard else due } else { due },
    lesson_due: due,
    left: version.downloads.sum(download => Int(download.megabytes)),
  }
}

fn jobs_for(booked: [Booking]) -> List<Job> {
  booked.map(booking => {
    first_heard = booking.sessions.map(session => Int(session.day)).min()
    job_for(booking.lesson, booking.version, booking.due, first_heard)
  })
}

// Returns the day that each job finishes, or none if any would be late.
fn run_the_dish(take jobs: List<Job>, nightly: Int) -> List<Int>? {
  for night in 1..=28 {
    var budget = nightly
    for i in List.filled_by(jobs.size, i => i).sorted_by(i => (jobs[i].due, jobs[i].lesson_due)) {
      taken = min(budget, jobs[i].left)
      budget -= taken
      jobs[i].left -= taken
      if taken > 0 { jobs[i].finished = night }
    }
  }

  if jobs.any(job => job.left > 0 or job.finished > job.due) { return none }
  jobs.map(job => job.finished)
}

fn is_radio_free(booked: [Booking], limit: Int, day: Int, start: Int, minutes: Int) -> Bool {
  var busy = List<Int>()
  for session in booked.flat_map(booking => booking.sessions) {
    if session.day != day { continue }
    for minute in 0..Int(session.minutes) { busy.push(session.start + minute) }
  }

  busy.size + minutes <= limit and not busy.any(minute => start <= minute < start + minutes)
}

// Every choice of days on which the episodes could be heard, with the earliest first.
fn ways_to_listen(
  booked: [Booking],
  limit: Int,
  episodes: [Episode],
  after: Int,
) -> List<List<Int>> {
  episode = episodes.first() else return [[]]
  var ways = List<List<Int>>()
  for day in after + 1..=28 {
    for slot in episode.slots {
      if (day - 1) % 7 != Int(slot.weekday) { continue }
      if not is_radio_free(booked, limit, day, slot.start, episode.minutes) { continue }
      for rest in ways_to_listen(booked, limit, episodes[1..], day) { ways.push([day] + rest) }
    }
  }

  ways
}

fn wait_for_plane(connection: Connection, pack: Pack) -> Int? {
  var day = Int(try connection.mail_day) + 1
  while day < pack.ready or day < connection.airstrip_opens { day += 7 }

  day
}

data Arrival { heard: List<Int>, complete: Int }

fn arrival(
  connection: Connection,
  booked: [Booking],
  lesson: Lesson,
  version: Version,
  due: Day,
) -> Arrival? {
  if booked.any(booking => booking.lesson.id == lesson.id) { return none }
  pictures = version.packs.size + version.downloads.count(download => download.medium != :audio)
  if lesson.needs_pictures and pictures == 0 { return none }

  var landed = 0
  for pack in version.packs { landed = max(landed, try wait_for_plane(connection, pack)) }

  for heard in ways_to_listen(booked, connection.listening_minutes, version.episodes, 0) {
    if lesson.needs_pictures and heard.any(day => day <= landed) { continue }
    jobs = jobs_for(booked) + [job_for(lesson, version, due, heard.min())]
    finished = run_the_dish(jobs, connection.nightly_megabytes) else continue
    complete = max(max(finished[booked.size], landed), heard.max() else 1)
    if complete <= due { return Arrival { heard, complete } }
  }

  none
}

// The library has just one broadcast with slides, so these add more ways to mix the parts.
const mixtures: List<Version> = [
  with_slides(radio(10, [at(:monday, 11), at(:wednesday, 11), at(:saturday, 11)]), 90),
  with_slides(serial(10, [at(:tuesday, 12), at(:thursday, 12)]), 200),
  with_pack(with_slides(radio(10, [at(:friday, 13), at(:sunday, 13)]), 150), "Cards", 3),
  with_pack(Version { ..radio(10, [at(:monday, 15)]), downloads: audio(250).downloads }, "Map", 1),
]

fn drawn_lesson(number: u8) -> Lesson {
  if number % 2 == 0 {
    return library.lessons[Int(number / 2) % library.lessons.size]
  }

  mixture = mixtures[Int(number / 2) % mixtures.size]
  lesson_of("mixed {number}", [mixture], needs_pictures: number % 5 != 0)
}

// The day that each lesson's last part comes, by its id.
fn completions(connection: Connection, booked: [Booking]) -> Map<Text, Int> {
  finished = run_the_dish(jobs_for(booked), connection.nightly_megabytes) else panic("one is late")
  var found = Map<Text, Int>()
  for i, booking in booked {
    landed = booking.version.packs.filter_map(pack => wait_for_plane(connection, pack)).max() else 1
    heard = booking.sessions.map(session => Int(session.day)).max() else 1
    found[booking.lesson.id] = max(finished[i], max(landed, heard))
  }

  found
}

// What's later once these bookings have gone on, each in place of any that its lesson had.
fn model_delays(connection: Connection, booked: [Booking], changed: [Booking]) -> List<Delay> {
  others = booked.filter(other => not changed.any(booking => booking.lesson == other.lesson))
  (before, after) = (completions(connection, booked), completions(connection, others + changed))
  others.sorted_by(other => other.due).filter_map(other => {
    (id, title) = (other.lesson.id, other.lesson.title)
    if after[id] <= before[id] { return none }
    Delay { lesson_id: id, title, was: before[id], now: after[id] }
  })
}

type Step = add(lesson: u8, due: Day, prefers_light: Bool) | remove(position: u8)

test "every version is offered just when the model says, and for the same day" (
  nightly: u8,
  listening: u8,
  mail_day: Weekday?,
  airstrip_opens: Day,
  steps: List<Step>,
) {
  set_time_limit(120s)
  connection = Connection {
    nightly_megabytes: nightly,
    listening_minutes: listening % 70,
    mail_day,
    airstrip_opens,
  }

  var shortlist = Shortlist(connection), booked = List<Booking>()
  for step in steps {
    match step {
      :add(number, due, prefers_light) => {
        lesson = drawn_lesson(number)
        var choices = List<Booking>()
        for version in lesson.versions {
          expected = arrival(connection, booked, lesson, version, due)
          match consider(shortlist, Request { pupils: ["Ruby"], due }, lesson, version) {
            :blocked(_) => expect expected is none
            :offered(offer) => {
              heard = offer.booking.sessions.map(session => Int(session.day))
              expect expected == Arrival { heard, complete: offer.complete_on() }
              expect knock_on(shortlist, offer.booking, []).delays
                == model_delays(connection, booked, [offer.booking])
              choices.push(offer.booking)
            }
          }
        }

        if prefers_light { choices.reverse() }
        expect shortlist.add(choices.first() else continue)
        booked.push(choices[0])
      }
      :remove(position) => {
        if booked.is_empty() { continue }
        expect shortlist.remove(booked.remove(Int(position) % booked.size).lesson.id) is not none
      }
    }

    expect_same_downloads(shortlist, booked)
  }
}

fn expect_same_downloads(shortlist: Shortlist, booked: [Booking]) {
  finished =
    run_the_dish(jobs_for(booked), shortlist.connection.nightly_megabytes) else panic("one is late")
  expect shortlist.bookings.size == booked.size
  for schedule in schedules(shortlist) {
    position = booked.find(schedule.booking) else panic("it was never added")
    downloads = schedule.deliveries.filter(delivery => delivery.route is :satellite(_, _))
    expect (downloads.map(delivery => Int(delivery.day)).max() else 1) == finished[position]
  }
}

fn still_fits(connection: Connection, booked: [Booking], booking: Booking) -> Bool {
  for pack in booking.version.packs {
    landed = wait_for_plane(connection, pack) else return false
    is_heard_too_soon = booking.sessions.any(session => session.day <= landed)
    if landed > booking.due or (booking.lesson.needs_pictures and is_heard_too_soon) {
      return false
    }
  }

  limit = connection.listening_minutes
  booking.sessions.all(
    session => is_radio_free(booked, limit, session.day, session.start, session.minutes)
  ) and run_the_dish(jobs_for(booked + [booking]), connection.nightly_megabytes) is not none
}

fn lighter_then_richer(was: Booking) -> List<Version> {
  var lighter = List<Version>(), richer = List<Version>()
  for version in was.lesson.versions {
    if version == was.version or not lighter.is_empty() {
      lighter.push(version)
    } else {
      richer.insert(0, version)
    }
  }

  lighter + richer
}

fn next_best(connection: Connection, booked: [Booking], was: Booking) -> (Version, List<Int>)? {
  for version in lighter_then_richer(was) {
    if arrival(connection, booked, was.lesson, version, was.due) is some(found) {
      return (version, found.heard)
    }
  }

  none
}

// These are small enough that lessons have to compete.
data Limits { nightly: u8, listening: u8, mail_day: Weekday?, airstrip_opens: Day }

test "after each change of connection, every lesson fares as the model says" (
  picks: List<(u8, u8, Day)>,
  changes: [Limits; 3],
) {
  set_time_limit(120s)
  var shortlist =
    Shortlist(Connection { nightly_megabytes: 200, listening_minutes: 70, mail_day: :monday })
  for (number, choice, due) in picks {
    lesson = drawn_lesson(number)
    version = lesson.versions[Int(choice) % lesson.versions.size]
    request = Request { pupils: [if choice % 3 == 0 { "Tom" } else { "Ruby" }], due }
    if consider(shortlist, request, lesson, version) is :offered(offer) {
      expect shortlist.add(offer.booking)
    }
  }

  for limits in changes {
    connection = Connection {
      nightly_megabytes: limits.nightly,
      listening_minutes: limits.listening % 70,
      mail_day: limits.mail_day,
      airstrip_opens: limits.airstrip_opens,
    }

    rebooked = rebook(shortlist.bookings, connection)
    var booked = List<Booking>(), stranded = List<Booking>()
    for was in shortlist.bookings {
      if still_fits(connection, booked, was) { booked.push(was) } else { stranded.push(was) }
    }

    for was in stranded {
      (version, heard) = next_best(connection, booked, was) else continue
      now = rebooked.bookings.first_where(other => other.lesson == was.lesson)
        else panic("it came off")
      expect now == Booking { ..was, version, sessions: now.sessions }
      expect now.sessions.map(session => Int(session.day)) == heard
      booked.push(now)
    }

    expect rebooked.bookings == booked.sorted_by(booking => booking.due)
    expect_same_downloads(rebooked, booked)
    shortlist = rebooked
  }
}

// A station's order isn't the alphabet's.
const household: List<Text> = ["Lachie", "Isla", "Zoe"]

// A lesson that's asked for again is held to the new date. There are few, so that many are.
data Wish { lesson: u8, version: u8, pupil: u8, due: Day }

test "each child has a lesson by the date that was granted, and each hold fares as the model says" (
  limits: Limits,
  wishes: [Wish; 24],
) {
  set_time_limit(120s)
  connection = connection_with(limits)
  var shortlist = Shortlist(connection), booked = List<Booking>(), granted = List<(Text, Need)>()
  for wish in wishes {
    lesson = drawn_lesson(wish.lesson % 18)
    need = Need { pupil: household[wish.pupil % 3], due: wish.due, household }
    if booked.find_where(booking => booking.lesson == lesson) is some(place) {
      (was, others) = (copy booked[place], booked.filter(other => other.lesson != lesson))
      pupils = household.filter(name => name == need.pupil or was.pupils.has(name))
      wanted = Booking { ..was, pupils, due: min(was.due, need.due) }
      held = hold(shortlist, lesson.id, need)
      if wanted.due == was.due {
        booked[place] = wanted
      } else if wanted.sessions.all(session => session.day <= wanted.due)
          and still_fits(connection, others, wanted) {
        booked = others + [wanted]
      } else if next_best(connection, others, wanted) is some((version, heard)) {
        now = held?.bookings.first_where(other => other.lesson == lesson) else panic("it's refused")
        expect now.sessions.map(session => Int(session.day)) == heard
        booked = others + [Booking { ..wanted, version, sessions: now.sessions }]
      } else {
        expect held is none
        continue
      }

      shortlist = held else panic("it's refused")
    } else {
      version = lesson.versions[Int(wish.version) % lesson.versions.size]
      request = Request { pupils: [need.pupil], due: need.due }
      :offered(offer) = consider(shortlist, request, lesson, version) else continue
      expect shortlist.add(offer.booking)
      booked.push(offer.booking)
    }

    granted.push((lesson.id, need))
    expect shortlist.bookings == booked.sorted_by(booking => booking.due)
    expect_same_downloads(shortlist, booked)
    for schedule in schedules(shortlist) {
      for (id, promise) in granted {
        if id != schedule.booking.lesson.id { continue }
        expect schedule.booking.pupils.has(promise.pupil) and schedule.complete_on() <= promise.due
      }
    }
  }
}

fn connection_with(limits: Limits) -> Connection {
  Connection {
    nightly_megabytes: limits.nightly,
    listening_minutes: 20 + limits.listening % 50,
    mail_day: limits.mail_day,
    airstrip_opens: limits.airstrip_opens,
  }
}

test "a lesson that's changed fares as the model says, and no other changes" (
  limits: Limits,
  wishes: [Wish; 24],
) {
  set_time_limit(120s)
  connection = connection_with(limits)
  var shortlist = Shortlist(connection), booked = List<Booking>()
  for wish in wishes {
    lesson = drawn_lesson(wish.lesson % 12)
    version = lesson.versions[Int(wish.version) % lesson.versions.size]
    pupils: List<Text> = [household[wish.pupil % 3]]
    if booked.find_where(booking => booking.lesson == lesson) is some(at) {
      (was, others) = (copy booked[at], booked.filter(other => other.lesson != lesson))

      // A drawn date would seldom be the one that it has.
      due = if wish.pupil % 2 == 0 { was.due } else { wish.due }
      wanted = Booking { ..was, pupils, due }
      place = shortlist.bookings.find(was) else panic("it came off")
      revision = revise(shortlist, place, Request { pupils, due }, version)
      :fits(revised) = revision else {
        expect arrival(connection, others, lesson, version, due) is none
        continue
      }

      if version == was.version and due == was.due {
        booked[at] = wanted
      } else if version == was.version
          and was.sessions.all(session => session.day <= due)
          and still_fits(connection, others, wanted) {
        booked = others + [wanted]
      } else {
        now = revised.bookings.first_where(other => other.lesson == lesson) else panic("it's gone")
        expect now.sessions.map(session => Int(session.day))
          == arrival(connection, others, lesson, version, due)?.heard
        booked = others + [Booking { ..wanted, version, sessions: now.sessions }]
      }

      shortlist = copy revised
    } else {
      :offered(offer) =
        consider(shortlist, Request { pupils, due: wish.due }, lesson, version) else continue
      expect shortlist.add(offer.booking)
      booked.push(offer.booking)
    }

    expect shortlist.bookings == booked.sorted_by(booking => booking.due)
    expect_same_downloads(shortlist, booked)
  }
}

fn heard_on(days: [Int], version: Version, take booking: Booking) -> Booking {
  (booking.version, booking.sessions) = (version, [])
  for i, day in days {
    episode = version.episodes[i]
    slot = episode.slots.first_where(slot => Int(slot.weekday) == (day - 1) % 7)
      else panic("it's off the air")
    booking.sessions.push(Session { day, start: slot.start, minutes: episode.minutes })
  }

  booking
}

// The lesson in the first of these versions that would arrive.
fn first_of(
  versions: [Version],
  connection: Connection,
  booked: [Booking],
  asked: Booking,
) -> Booking? {
  for version in versions {
    found = arrival(connection, booked, asked.lesson, version, asked.due) else continue
    return heard_on(found.heard, version, asked)
  }

  none
}

// What the card would add or hold. If the lesson isn't listed, `asked` has the picked version.
fn on_the_card(
  connection: Connection,
  others: [Booking],
  asked: Booking,
  is_listed: Bool,
) -> Booking? {
  if not is_listed {
    return first_of([asked.version] + asked.lesson.versions, connection, others, asked)
  }

  is_in_time = asked.sessions.all(session => session.day <= asked.due)
  if is_in_time and still_fits(connection, others, asked) { return asked }
  first_of(lighter_then_richer(asked), connection, others, asked)
}

// Each changed booking, with what the wanted lesson gets.
fn model_ways(
  connection: Connection,
  booked: [Booking],
  asked: Booking,
) -> List<(Booking, Booking)> {
  is_listed = booked.any(other => other.lesson == asked.lesson)
  rest = booked.filter(other => other.lesson != asked.lesson)
  now = on_the_card(connection, rest, asked, is_listed)
  alone = on_the_card(connection, [], asked, is_listed) else return []
  if now is some(offer) and (is_listed or offer.version == alone.version) { return [] }

  var moves = List<(Booking, Booking)>(), switches = List<(Booking, Booking)>()
  for was in rest.sorted_by(booking => booking.due) {
    others = rest.filter(other => other != was)
    found = model_changes(connection, others, was).filter_map(changed => {
      wanted = try on_the_card(connection, others + [changed], asked, is_listed)
      if now is none or wanted.version == alone.version { (changed, wanted) } else { none }
    })

    way = found.first() else continue
    if way.0.version == was.version { moves.push(way) } else { switches.push(way) }
  }

  moves + switches
}

// Everything that a booking could become beside the others, in the order that it's tried.
fn model_changes(connection: Connection, others: [Booking], was: Booking) -> List<Booking> {
  var found = List<Booking>()
  for version in lighter_then_richer(was) {
    if arrival(connection, others, was.lesson, version, was.due) is none { continue }
    for days in ways_to_listen(others, connection.listening_minutes, version.episodes, 0) {
      changed = heard_on(days, version, was)
      if days.all(day => day <= was.due) and still_fits(connection, others, changed) {
        found.push(changed)
      }
    }
  }

  found
}

// The dates are early and the limits low, so that many lessons are crowded out.
test "the ways to make room are just those that the model finds, in its order" (
  limits: Limits,
  wishes: [Wish; 32],
) {
  set_time_limit(120s)
  connection = Connection { ..connection_with(limits), nightly_megabytes: limits.nightly % 80 }
  var shortlist = Shortlist(connection), booked = List<Booking>()
  for turn, wish in wishes {
    lesson = drawn_lesson(u8.wrap((turn * 7 + wish.lesson) % 44))
    pick: Size = Int(wish.version) % lesson.versions.size
    need = Need { pupil: household[wish.pupil % 3], due: 3 + (turn + wish.due) % 9, household }
    var asked = Booking {
      pupils: [need.pupil],
      lesson,
      version: lesson.versions[pick],
      due: need.due,
    }

    if booked.first_where(other => other.lesson == lesson) is some(was) {
      pupils = household.filter(name => name == need.pupil or was.pupils.has(name))
      asked = Booking { ..was, pupils, due: min(was.due, need.due) }
    }

    expected = model_ways(connection, booked, asked)
    want = want_of(shortlist, need, lesson, pick)
    found = want.map(it => it.ways()) else []
    expect found.map(way => (way.changed, way.wanted)) == expected
    expect (want is some(it) and it.has_a_way()) == not expected.is_empty()
    for way in found {
      expect way.delays() == model_delays(connection, booked, [way.changed, way.wanted])
    }

    if found.last() is some(way) {
      booked.retain(other => other.lesson != lesson and other.lesson != way.changed.lesson)
      booked.extend([way.changed, way.wanted])
      expect way.undo(way.after) == shortlist
      shortlist = copy way.after
    } else if on_the_card(connection, booked, asked, false) is some(booking) {
      expect shortlist.add(booking)
      booked.push(booking)
    }

    expect shortlist.bookings == booked.sorted_by(booking => booking.due)
    expect_same_downloads(shortlist, booked)
  }
}
