import ./booking { Session }
import ./lesson { Download, Pack }
import ./samples { episode, lesson_of, video_booking }

fn days(schedule: Schedule) -> List<Int> { schedule.deliveries.map(delivery => Int(delivery.day)) }

test "a lesson is complete when its slowest part arrives" {
  version = Version {
    downloads: [
      Download { name: "Talk", medium: :audio, megabytes: 50 },
      Download { name: "Slides", medium: :pictures, megabytes: 51 },
    ],
    episodes: [episode(20, [(:tuesday, 540)])],
    packs: [Pack { name: "Cards", ready: 2 }],
  }

  sessions: List<Session> = [Session { day: 2, start: 540, minutes: 20 }]
  booking = Booking {
    pupils: ["Ruby"],
    lesson: lesson_of("a", [version]),
    version,
    due: 9,
    sessions,
  }

  var shortlist =
    Shortlist(Connection { nightly_megabytes: 50, listening_minutes: 20, mail_day: :friday })
  expect shortlist.add(booking)
  expect days(schedules(shortlist)[0]) == [1, 3, 2, 5]
  expect schedules(shortlist)[0].complete_on() == 5
}

test "an urgent lesson arrives first, and the one that it passed is still on time" {
  var shortlist = Shortlist(Connection { nightly_megabytes: 50 })
  expect shortlist.add(video_booking("later", 100, 10))
  expect schedules(shortlist).map(days) == [[2]]
  expect shortlist.add(video_booking("urgent", 150, 3))
  expect schedules(shortlist).map(days) == [[3], [5]]
}

test "of two downloads that are due on one day, the first added comes first, as its card said" {
  var shortlist = Shortlist(Connection { nightly_megabytes: 50 })
  (first, second) = (video_booking("z", 100, 9), video_booking("a", 1, 9))
  expect shortlist.add(first)
  expect days(forecast(shortlist, second)) == [3]
  expect shortlist.add(second)
  expect schedules(shortlist).map(days) == [[2], [3]]
}
