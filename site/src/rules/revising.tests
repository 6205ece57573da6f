import ./booking { Session }
import ./connection { Connection }
import ./samples { episode, file, lesson_of, video_booking }

fn revised(shortlist: Shortlist, place: Size, request: Request) -> List<Booking> {
  :fits(after) =
    revise(shortlist, place, request, shortlist.bookings[place].version) else panic("it's blocked")
  after.bookings
}

test "names move nothing, and a new date puts the lesson last for its day" {
  var shortlist = Shortlist(Connection { nightly_megabytes: 50 })
  (a, b, c) = (video_booking("a", 9, 3), video_booking("b", 9, 3), video_booking("c", 9, 5))
  for booking in [a, b, c] { expect shortlist.add(booking) }
  expect revised(shortlist, 0, Request { pupils: ["Ruby"], due: 3 }) == [a, b, c]
  expect revised(shortlist, 0, Request { pupils: ["Tom"], due: 3 })
    == [Booking { ..a, pupils: ["Tom"] }, b, c]
  expect revised(shortlist, 0, Request { pupils: ["Ruby"], due: 5 })
    == [b, c, Booking { ..a, due: 5 }]
  expect revised(shortlist, 2, Request { pupils: ["Ruby"], due: 3 })
    == [a, b, Booking { ..c, due: 3 }]
}

test "a lesson's own booking takes up no room, and nothing lighter is chosen in its place" {
  var shortlist = Shortlist(Connection { nightly_megabytes: 50 })
  (large, small) = (file(:video, 100), file(:audio, 90))
  booking = Booking {
    pupils: ["Ruby"],
    lesson: lesson_of("a", [large, small]),
    version: small,
    due: 3,
  }

  expect shortlist.add(booking) and shortlist.add(video_booking("b", 5, 1))
  expect revise(shortlist, 1, Request { pupils: ["Ruby"], due: 3 }, large) is :fits(_)
  expect revise(shortlist, 1, Request { pupils: ["Ruby"], due: 2 }, large)
    == :blocked(:too_big(100, 95))
}

test "a broadcast keeps a late airing while that's in time, and then takes the first" {
  var shortlist = Shortlist(Connection { listening_minutes: 20 })
  version = Version { episodes: [episode(20, [(:monday, 540)])] }
  sessions: List<Session> = [Session { day: 15, start: 540, minutes: 20 }]
  lesson = lesson_of("a", [version])
  expect shortlist.add(Booking { pupils: ["Ruby"], lesson, version, due: 20, sessions })
  for (due, heard) in [(28, 15), (15, 15), (14, 1)] {
    expect revised(shortlist, 0, Request { pupils: ["Ruby"], due })[0].sessions[0].day == heard
  }
}
