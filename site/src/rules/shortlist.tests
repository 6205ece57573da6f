import ./booking { Session }
import ./samples { file, lesson_of, radio_booking, video_booking }

fn ids(shortlist: Shortlist) -> List<Text> { shortlist.bookings.map(booking => booking.lesson.id) }

test "the allowance can be filled exactly, and removing a lesson gives it back" {
  var shortlist = Shortlist(Connection { nightly_megabytes: 50 })
  expect shortlist.add(video_booking("a", 120, 3))
  expect not shortlist.add(video_booking("b", 31, 3))
  expect shortlist.add(video_booking("b", 30, 3))
  expect shortlist.remove("a") is not none
  expect shortlist.spare_megabytes(3) == 120
}

test "an urgent lesson jumps the queue, unless that would make another late" {
  var shortlist = Shortlist(Connection { nightly_megabytes: 50 })
  expect shortlist.add(video_booking("later", 440, 10))
  expect shortlist.add(video_booking("urgent", 50, 1))
  expect not shortlist.add(video_booking("greedy", 11, 2))
  expect ids(shortlist) == ["urgent", "later"]
}

test "a lesson can't be listed twice" {
  var shortlist = Shortlist(Connection { nightly_megabytes: 50 })
  expect shortlist.add(video_booking("a", 1, 3))
  expect not shortlist.add(video_booking("a", 1, 9))
}

test "an overlapping broadcast is refused, and so is one at a time when it isn't on air" {
  var shortlist = Shortlist(Connection { listening_minutes: 60 })
  expect shortlist.add(radio_booking("a", 1, 540, 20))
  expect not shortlist.add(radio_booking("b", 1, 559, 20))
  off_air: List<Session> = [Session { day: 1, start: 700, minutes: 20 }]
  expect not shortlist.add(Booking { ..radio_booking("b", 1, 560, 20), sessions: off_air })
  expect shortlist.add(radio_booking("b", 1, 560, 20))
}

test "audio alone is refused for a lesson that needs pictures" {
  var shortlist = Shortlist(Connection { nightly_megabytes: 50 })
  version = file(:audio, 5)
  lesson = lesson_of("a", [version], needs_pictures: true)
  expect not shortlist.add(Booking { pupils: ["Ruby"], lesson, version, due: 9 })
}

test "removing a lesson returns its booking, and leaves the others in their order" {
  var shortlist = Shortlist(Connection { nightly_megabytes: 50, listening_minutes: 20 })
  heard = radio_booking("heard", 3, 540, 20)
  for booking in [
    video_booking("b", 9, 3),
    heard,
    video_booking("c", 9, 3),
    video_booking("a", 9, 3),
  ] {
    expect shortlist.add(booking)
  }

  expect shortlist.remove("unknown") is none
  expect shortlist.remove("heard")?.booking == heard
  expect ids(shortlist) == ["b", "c", "a"]

  // If it's added afresh, it's the last of those that are due that day.
  expect shortlist.add(heard)
  expect ids(shortlist) == ["b", "c", "a", "heard"]
}

test "removals that are undone in reverse get their places back, ahead of a later addition" {
  var shortlist = Shortlist(Connection { nightly_megabytes: 50 })
  for id in ["a", "b", "c"] { expect shortlist.add(video_booking(id, 9, 3)) }
  first = shortlist.remove(ids(shortlist)[each(0..3)]) else panic("it's listed")
  second = shortlist.remove(ids(shortlist)[each(0..2)]) else panic("it's listed")
  expect shortlist.add(video_booking("new", 9, 3)) and shortlist.add(video_booking("urgent", 9, 1))
  expect shortlist.put_back(second) and shortlist.put_back(first)
  expect ids(shortlist) == ["urgent", "a", "b", "c", "new"]
}

test "a removal that's undone still follows a lesson that has lost a name" {
  var shortlist = Shortlist(Connection { nightly_megabytes: 50 })
  expect shortlist.add(Booking { ..video_booking("a", 9, 3), pupils: ["Ruby", "Tom"] })
  expect shortlist.add(video_booking("b", 9, 3))
  removal = shortlist.remove("b") else panic("it's listed")
  shortlist.name_pupils(0, ["Tom"])
  expect shortlist.put_back(removal)
  expect ids(shortlist) == ["a", "b"]
}
