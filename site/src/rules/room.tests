import ./calendar { Day }
import ./connection { Connection }
import ./samples { episode, file, lesson_of }

fn ways_for(shortlist: Shortlist, lesson: Lesson, due: Day, pick: Size? = none) -> List<Way> {
  need = Need { pupil: "Tom", due, household: ["Ruby", "Tom"] }
  want = want_of(shortlist, need, lesson, pick) else panic("it needs no room")
  want.ways()
}

// A lesson that's booked as the first of these files.
fn files(id: Str, sizes: [u16], due: Day) -> Booking {
  versions = sizes.map(size => file(:video, size))
  Booking { pupils: ["Ruby"], lesson: lesson_of(id, versions), version: versions[0], due }
}

fn on_mondays(id: Str, day: Day, due: Day) -> Booking {
  version = Version { episodes: [episode(20, [(:monday, 540)])] }
  sessions: List<Session> = [Session { day, start: 540, minutes: 20 }]
  Booking { pupils: ["Ruby"], lesson: lesson_of(id, [version]), version, due, sessions }
}

test "a lesson passes over a lighter version that wouldn't free enough" {
  var shortlist = Shortlist(Connection { nightly_megabytes: 100 })
  expect shortlist.add(files("a", [100, 61, 60, 10], 1))
  [way] = ways_for(shortlist, files("b", [40], 1).lesson, 1) else panic("there's one way")
  expect way.changed.version.megabytes() == 60
  expect way.after.bookings == [way.changed, way.wanted] and way.wanted.pupils == ["Tom"]
}

test "there's no way if it would take two changes" {
  var shortlist = Shortlist(Connection { nightly_megabytes: 100 })
  expect shortlist.add(files("a", [50, 10], 1)) and shortlist.add(files("b", [50, 10], 1))
  expect ways_for(shortlist, files("c", [41], 1).lesson, 1).is_empty()
  expect ways_for(shortlist, files("c", [40], 1).lesson, 1).map(way => way.was)
    == shortlist.bookings
}

test "a lesson that had dropped out gets the version that was picked, if that fits" {
  var shortlist = Shortlist(Connection { nightly_megabytes: 100 })
  expect shortlist.add(files("a", [100, 50], 1))
  lesson = files("b", [60, 50, 20], 1).lesson
  for (pick, megabytes) in [(0, 50), (1, 50), (2, 20)] {
    expect ways_for(shortlist, lesson, 1, pick: pick)[0].wanted.version.megabytes() == megabytes
  }
}

test "a broadcast passes over every airing that the wanted serial needs" {
  var shortlist = Shortlist(Connection { listening_minutes: 60 })
  expect shortlist.add(on_mondays("a", 8, 28))
  part = episode(20, [(:monday, 540)])
  [way] = ways_for(shortlist, lesson_of("b", [Version { episodes: [part, part] }]), 8)
    else panic("there's one way")
  expect way.changed == on_mondays("a", 15, 28)
}

test "a listed lesson's old airing is free for the one that gives way" {
  var shortlist = Shortlist(Connection { listening_minutes: 60 })
  expect shortlist.add(on_mondays("a", 1, 8)) and shortlist.add(on_mondays("b", 8, 8))
  [way] = ways_for(shortlist, on_mondays("b", 8, 8).lesson, 1) else panic("there's one way")
  expect way.after.bookings
    == [Booking { ..on_mondays("b", 1, 1), pupils: ["Ruby", "Tom"] }, on_mondays("a", 8, 8)]
}

test "Undo gives each lesson its old place, and keeps what has been added since" {
  var shortlist = Shortlist(Connection { nightly_megabytes: 100 })
  (a, b, c) = (files("a", [5], 1), files("b", [80, 10], 1), files("c", [5], 1))
  (d, e, later) = (files("d", [50], 2), files("e", [5], 2), files("later", [5], 1))
  for booking in [a, b, c, d, e] { expect shortlist.add(booking) }
  [way] = ways_for(shortlist, d.lesson, 1) else panic("there's one way")
  var now = copy way.after
  expect now.add(later)
  expect way.undo(now).bookings == [a, b, c, later, d, e]
}

test "Undo is refused if only the second of the old bookings no longer fits" {
  var shortlist = Shortlist(Connection { listening_minutes: 60 })
  expect shortlist.add(on_mondays("a", 1, 8)) and shortlist.add(on_mondays("b", 15, 15))
  [way] = ways_for(shortlist, on_mondays("b", 15, 15).lesson, 1) else panic("there's one way")
  var now = copy way.after
  expect now.add(on_mondays("c", 15, 15))
  expect way.undo(now) fails Hindrance.no_room("b")
}
