// Compares the offers with a slow model that lives through the month a day at a time. The model
// shares no code with the rules, so keep it that way.
import ../school/library
import ./booking { Booking }
import ./calendar { Day, Weekday }
import ./connection { Connection }
import ./delivery { schedules }
import ./lesson { Episode, Lesson, Pack, Version }
import ./offers { Request, consider }
import ./shortlist { Shortlist }

data Job { due: Int, left: Int, finished: Int = 1 }

fn job_for(version: Version, due: Day) -> Job {
  Job { due, left: version.downloads.sum(download => Int(download.megabytes)) }
}

// Returns the day that each job finishes, or none if any would be late.
fn run_the_dish(take jobs: List<Job>, nightly: Int) -> List<Int>? {
  for night in 1..=28 {
    var budget = nightly
    for i in List.filled_by(jobs.size, i => i).sorted_by(i => jobs[i].due) {
      taken = min(budget, jobs[i].left)
      budget -= taken
      jobs[i].left -= taken
      if taken > 0 { jobs[i].finished = night }
    }
  }

  if jobs.any(job => job.left > 0 or job.finished > job.due) { return none }
  jobs.map(job => job.finished)
}

fn is_radio_free(booked: [Booking], limit: Int, day: Int, start: Int, minutes: Int) -> Bool {
  var busy = List<Int>()
  for session in booked.flat_map(booking => booking.sessions) {
    if session.day != day { continue }
    for minute in 0..Int(session.minutes) { busy.push(session.start + minute) }
  }

  busy.size + minutes <= limit and not busy.any(minute => start <= minute < start + minutes)
}

// Tries every choice of airings, and returns the earliest day that the last could be heard.
fn finish_listening(booked: [Booking], limit: Int, episodes: [Episode], after: Int) -> Int? {
  episode = episodes.first() else return after
  var endings = List<Int>()
  for day in after + 1..=28 {
    for slot in episode.slots {
      if (day - 1) % 7 != Int(slot.weekday) { continue }
      if not is_radio_free(booked, limit, day, slot.start, episode.minutes) { continue }
      if finish_listening(booked, limit, episodes[1..], day) is some(last) { endings.push(last) }
    }
  }

  endings.min()
}

fn wait_for_plane(connection: Connection, pack: Pack) -> Int? {
  var day = Int(try connection.mail_day) + 1
  while day < pack.ready or day < connection.airstrip_opens { day += 7 }

  day
}

fn arrival(
  connection: Connection,
  booked: [Booking],
  lesson: Lesson,
  version: Version,
  due: Day,
) -> Int? {
  if booked.any(booking => booking.lesson.id == lesson.id) { return none }
  pictures = version.packs.size + version.downloads.count(download => download.medium != :audio)
  if lesson.needs_pictures and pictures == 0 { return none }

  var jobs = booked.map(booking => job_for(booking.version, booking.due))
  jobs.push(job_for(version, due))
  var day = (try run_the_dish(jobs, connection.nightly_megabytes))[booked.size]
  day = max(day, try finish_listening(booked, connection.listening_minutes, version.episodes, 0))
  for pack in version.packs { day = max(day, try wait_for_plane(connection, pack)) }

  if day <= due { day } else { none }
}

type Step = add(lesson: u8, due: Day, prefers_light: Bool) | remove(position: u8)

test "every version is offered just when the model says, and for the same day" (
  nightly: u8,
  listening: u8,
  mail_day: Weekday?,
  airstrip_opens: Day,
  steps: List<Step>,
) {
  set_time_limit(120s)
  connection = Connection {
    nightly_megabytes: nightly,
    listening_minutes: listening % 70,
    mail_day,
    airstrip_opens,
  }

  var shortlist = Shortlist(connection), booked = List<Booking>()
  for step in steps {
    match step {
      :add(number, due, prefers_light) => {
        lesson = library.lessons[Int(number) % library.lessons.size]
        var choices = List<Booking>()
        for version in lesson.versions {
          expected = arrival(connection, booked, lesson, version, due)
          match consider(shortlist, Request { pupil: "Ruby", due }, lesson, version) {
            :blocked(_) => expect expected is none
            :offered(offer) => {
              expect expected == Int(offer.complete_on())
              choices.push(offer.booking)
            }
          }
        }

        if prefers_light { choices.reverse() }
        expect shortlist.add(choices.first() else continue)
        booked.push(choices[0])
      }
      :remove(position) => {
        if booked.is_empty() { continue }
        expect shortlist.remove(booked.remove(Int(position) % booked.size).lesson.id) is not none
      }
    }

    expect_same_downloads(shortlist, booked)
  }
}

fn expect_same_downloads(shortlist: Shortlist, booked: [Booking]) {
  jobs = booked.map(booking => job_for(booking.version, booking.due))
  finished = run_the_dish(jobs, shortlist.connection.nightly_megabytes) else panic("one is late")
  expect shortlist.bookings.size == booked.size
  for schedule in schedules(shortlist) {
    position = booked.find(schedule.booking) else panic("it was never added")
    downloads = schedule.deliveries.filter(delivery => delivery.route is :satellite(_))
    expect (downloads.map(delivery => Int(delivery.day)).max() else 1) == finished[position]
  }
}
