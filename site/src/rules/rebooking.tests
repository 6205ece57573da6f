import ./samples { file, lesson_of, radio_booking, video_booking }

fn shortlist_of(connection: Connection, bookings: [Booking]) -> Shortlist {
  var shortlist = Shortlist(connection)
  for booking in bookings { expect shortlist.add(booking) }

  shortlist
}

fn fates(shortlist: Shortlist, connection: Connection) -> List<Fate> {
  shortlist.bookings.map(booking => fate_of(booking, rebook(shortlist.bookings, connection)))
}

fn flexible(id: Str, due: Int) -> Booking {
  lesson = lesson_of(id, [file(:video, 100), file(:pictures, 50), file(:audio, 10)])
  Booking { pupils: ["Ruby"], lesson, version: lesson.versions[0], due }
}

test "with less data, a lesson switches without pushing out one that still fits" {
  before = shortlist_of(Connection { nightly_megabytes: 100 }, [
    flexible("a", 2), video_booking("b", 40, 2), video_booking("c", 90, 3),
  ])
  expect fates(before, Connection { nightly_megabytes: 100 })
    == [:unchanged, :unchanged, :unchanged]
  expect fates(before, Connection { nightly_megabytes: 30 })
    == [:switched(file(:audio, 10)), :unchanged, :dropped]
}

test "with less listening time, a broadcast moves to a later airing" {
  second = Booking { ..radio_booking("b", 1, 600, 20), due: 8 }
  before =
    shortlist_of(Connection { listening_minutes: 40 }, [radio_booking("a", 1, 540, 20), second])
  expect fates(before, Connection { listening_minutes: 20 })
    == [:unchanged, :moved_broadcast([Session { day: 8, start: 600, minutes: 20 }])]
}

test "a richer version is used sooner than losing the lesson" {
  heard = radio_booking("a", 1, 540, 20)
  booking = Booking {
    ..heard,
    lesson: lesson_of("a", [file(:video, 50), file(:audio, 5), heard.version]),
  }

  before = shortlist_of(Connection { listening_minutes: 20 }, [booking])
  expect fates(before, Connection { nightly_megabytes: 50 }) == [:switched(file(:audio, 5))]
}

test "a version that the lesson no longer has gives way to one that it does" {
  withdrawn = Booking { ..flexible("a", 2), version: file(:video, 500) }
  expect rebook([withdrawn], Connection { nightly_megabytes: 30 }).bookings
    == [Booking { ..withdrawn, version: file(:pictures, 50) }]
}

test "of two lessons that no longer both fit, the one that's higher on the list stays" {
  (first, second) = (video_booking("b", 60, 2), video_booking("a", 50, 2))
  expect rebook([first, second], Connection { nightly_megabytes: 30 }).bookings == [first]
  expect rebook([], Connection {}).bookings.is_empty()
}
