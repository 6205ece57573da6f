// Compares offers and each kind of change with the slow model in model.tests.
import ../school/library
import ../school/versions { at, audio, radio, serial, with_pack, with_slides }
import ./booking { Booking }
import ./calendar { Day, Weekday }
import ./connection { Connection }
import ./delivery { schedules }
import ./holding { Need, hold }
import ./lesson { Lesson, Version }
import ./model
import ./offers { Request, consider }
import ./rebooking { rebook }
import ./revising { revise }
import ./room/undoing { undo }
import ./room/wanting { want_of }
import ./room/ways { has_a_way, ways_for }
import ./samples { lesson_of }
import ./search { knock_on }
import ./shortlist { Shortlist }
import ./wishes { Wish, add_if_offered, shortlist_from }

// The library has just one broadcast with slides, so these add more ways to mix the parts.
const mixtures: List<Version> = [
  with_slides(radio(10, [at(:monday, 11), at(:wednesday, 11), at(:saturday, 11)]), 90),
  with_slides(serial(10, [at(:tuesday, 12), at(:thursday, 12)]), 200),
  with_pack(with_slides(radio(10, [at(:friday, 13), at(:sunday, 13)]), 150), "Cards", 3),
  with_pack(Version { ..radio(10, [at(:monday, 15)]), downloads: audio(250).downloads }, "Map", 1),
]

// There's one for each number that a wish can have, and every other one is the library's.
const lessons: List<Lesson> = List.filled_by(256, number => lesson_numbered(number))

fn lesson_numbered(number: Int) -> Lesson {
  if number % 2 == 0 { return library.lessons[number / 2 % library.lessons.size] }
  mixture = mixtures[number / 2 % mixtures.size]
  lesson_of("mixed {number}", [mixture], needs_pictures: number % 5 != 0)
}

// A station's order isn't the alphabet's.
const household: List<Text> = ["Lachie", "Isla", "Zoe"]

// These are small enough that lessons have to compete.
data Limits { nightly: u8, listening: u8, mail_day: Weekday?, airstrip_opens: Day }

fn Limits.connection(self) -> Connection {
  Connection {
    nightly_megabytes: @nightly,
    listening_minutes: @listening % 70,
    mail_day: @mail_day,
    airstrip_opens: @airstrip_opens,
  }
}

fn Limits.connection_with_radio(self) -> Connection {
  Connection { ..@connection(), listening_minutes: 20 + @listening % 50 }
}

fn expect_same_shortlist(shortlist: Shortlist, booked: [Booking]) {
  expect shortlist.bookings == booked.sorted_by(booking => booking.due)
  finished = model.download_nights(shortlist.connection, booked)
  for schedule in schedules(shortlist) {
    position = booked.find(schedule.booking) else panic("it was never added")
    downloads = schedule.deliveries.filter(delivery => delivery.route is :satellite(_, _))
    expect (downloads.map(delivery => Int(delivery.day)).max() else 1) == finished[position]
  }
}

type Step = add(lesson: u8, due: Day, prefers_light: Bool) | remove(position: u8)

test "every version is offered just when the model says, and for the same day" (
  limits: Limits,
  steps: List<Step>,
) {
  set_time_limit(120s)
  connection = limits.connection()
  var shortlist = Shortlist(connection), booked = List<Booking>()
  for step in steps {
    match step {
      :add(number, due, prefers_light) => {
        lesson = lessons[number]
        var choices = List<Booking>()
        for version in lesson.versions {
          expected = model.arrival(connection, booked, lesson, version, due)
          match consider(shortlist, Request { pupils: ["Ruby"], due }, lesson, version) {
            :blocked(_) => expect expected is none
            :offered(offer) => {
              heard = offer.booking.sessions.map(session => Int(session.day))
              expect expected == model.Arrival { heard, complete: offer.complete_on() }
              expect knock_on(shortlist, offer.booking, []).delays
                == model.delays(connection, booked, [offer.booking])
              choices.push(offer.booking)
            }
          }
        }

        if prefers_light { choices.reverse() }
        expect shortlist.add(choices.first() else continue)
        booked.push(choices[0])
      }
      :remove(position) => {
        if booked.is_empty() { continue }
        expect shortlist.remove(booked.remove(Int(position) % booked.size).lesson.id) is not none
      }
    }

    expect_same_shortlist(shortlist, booked)
  }
}

test "after each change of connection, every lesson fares as the model says" (
  wishes: List<Wish>,
  changes: [Limits; 3],
) {
  set_time_limit(120s)
  generous = Connection { nightly_megabytes: 200, listening_minutes: 70, mail_day: :monday }
  var shortlist = shortlist_from(wishes, lessons, household, generous)
  for limits in changes {
    connection = limits.connection()
    rebooked = rebook(shortlist.bookings, connection)
    booked = model.rebook(connection, shortlist.bookings)
    expect_same_shortlist(rebooked, booked)
    shortlist = rebooked
  }
}

// A lesson that's asked for again is held to the new date. There are few, so that many are.
test "each child has a lesson by the date that was granted, and each hold fares as the model says" (
  limits: Limits,
  wishes: [Wish; 24],
) {
  set_time_limit(120s)
  connection = limits.connection_with_radio()
  var shortlist = Shortlist(connection), booked = List<Booking>(), granted = List<(Text, Need)>()
  for wish in wishes {
    lesson = wish.lesson_from(lessons[..18])
    need = Need { pupil: wish.pupil_from(household), due: wish.due, household }
    if booked.first_where(booking => booking.lesson == lesson) is some(was) {
      expected =
        model.hold(connection, booked, was, model.needed(was, need.pupil, need.due, household))
      held = hold(shortlist, lesson.id, need)
      expect (held is none) == (expected is none)
      (shortlist, booked) = (held else continue, expected else continue)
    } else {
      request = Request { pupils: [need.pupil], due: need.due }
      booked.push(
        add_if_offered(edit shortlist, request, lesson, wish.version_of(lesson)) else continue
      )
    }

    granted.push((lesson.id, need))
    expect_same_shortlist(shortlist, booked)
    for schedule in schedules(shortlist) {
      for (id, promise) in granted {
        if id != schedule.booking.lesson.id { continue }
        expect schedule.booking.pupils.has(promise.pupil) and schedule.complete_on() <= promise.due
      }
    }
  }
}

test "a lesson that's changed fares as the model says, and no other changes" (
  limits: Limits,
  wishes: [Wish; 24],
) {
  set_time_limit(120s)
  connection = limits.connection_with_radio()
  var shortlist = Shortlist(connection), booked = List<Booking>()
  for wish in wishes {
    lesson = wish.lesson_from(lessons[..12])
    version = wish.version_of(lesson)
    pupils: List<Text> = [wish.pupil_from(household)]
    if booked.first_where(booking => booking.lesson == lesson) is some(was) {
      // A drawn date would seldom be the one that it has.
      due = if wish.pupil % 2 == 0 { was.due } else { wish.due }
      expected = model.revise(connection, booked, was, Booking { ..was, pupils, due, version })
      place = shortlist.bookings.find(was) else panic("it came off")
      revision = revise(shortlist, place, Request { pupils, due }, version)
      expect (revision is :blocked(_)) == (expected is none)
      :fits(revised) = revision else continue
      (shortlist, booked) = (copy revised, expected else continue)
    } else {
      request = Request { pupils, due: wish.due }
      booked.push(add_if_offered(edit shortlist, request, lesson, version) else continue)
    }

    expect_same_shortlist(shortlist, booked)
  }
}

// The dates are early and the limits low, so that many lessons are crowded out.
test "the ways to make room are just those that the model finds, in its order" (
  limits: Limits,
  wishes: [Wish; 32],
) {
  set_time_limit(120s)
  connection = Connection {
    ..limits.connection_with_radio(),
    nightly_megabytes: limits.nightly % 80,
  }

  var shortlist = Shortlist(connection), booked = List<Booking>()
  for turn, wish in wishes {
    lesson = lessons[(turn * 7 + wish.lesson) % 44]
    pick = wish.pick_for(lesson)
    need = Need { pupil: wish.pupil_from(household), due: 3 + (turn + wish.due) % 9, household }
    var asked = Booking {
      pupils: [need.pupil],
      lesson,
      version: lesson.versions[pick],
      due: need.due,
    }

    if booked.first_where(other => other.lesson == lesson) is some(was) {
      asked = model.needed(was, need.pupil, need.due, household)
    }

    expected = model.ways(connection, booked, asked)
    want = want_of(shortlist, need, lesson, pick)
    found = want.map(it => ways_for(it)) else []
    expect found.map(way => (way.changed, way.wanted)) == expected
    expect (want is some(it) and has_a_way(it)) == not expected.is_empty()
    for way in found {
      expect way.delays() == model.delays(connection, booked, [way.changed, way.wanted])
    }

    if found.last() is some(way) {
      booked.retain(other => other.lesson != lesson and other.lesson != way.changed.lesson)
      booked.extend([way.changed, way.wanted])
      expect undo(way, way.after) == shortlist
      shortlist = copy way.after
    } else if model.selected(connection, booked, asked) is some(booking) {
      expect shortlist.add(booking)
      booked.push(booking)
    }

    expect_same_shortlist(shortlist, booked)
  }
}
