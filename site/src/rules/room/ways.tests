import ../connection { Connection }
import ../samples { episode, lesson_of }
import ./setups { files, on_mondays, ways_to_fit }

test "a lesson passes over a lighter version that wouldn't free enough" {
  var shortlist = Shortlist(Connection { nightly_megabytes: 100 })
  expect shortlist.add(files("a", [100, 61, 60, 10], 1))
  [way] = ways_to_fit(shortlist, files("b", [40], 1).lesson, 1) else panic("there's one way")
  expect way.changed.version.megabytes() == 60
  expect way.after.bookings == [way.changed, way.wanted] and way.wanted.pupils == ["Tom"]
}

test "there's no way if it would take two changes" {
  var shortlist = Shortlist(Connection { nightly_megabytes: 100 })
  expect shortlist.add(files("a", [50, 10], 1)) and shortlist.add(files("b", [50, 10], 1))
  expect ways_to_fit(shortlist, files("c", [41], 1).lesson, 1).is_empty()
  expect ways_to_fit(shortlist, files("c", [40], 1).lesson, 1).map(way => way.was)
    == shortlist.bookings
}

test "a lesson that had dropped out gets the version that was picked, if that fits" {
  var shortlist = Shortlist(Connection { nightly_megabytes: 100 })
  expect shortlist.add(files("a", [100, 50], 1))
  lesson = files("b", [60, 50, 20], 1).lesson
  for (pick, megabytes) in [(0, 50), (1, 50), (2, 20)] {
    expect ways_to_fit(shortlist, lesson, 1, pick: pick)[0].wanted.version.megabytes() == megabytes
  }
}

test "a broadcast passes over every airing that the wanted serial needs" {
  var shortlist = Shortlist(Connection { listening_minutes: 60 })
  expect shortlist.add(on_mondays("a", 8, 28))
  part = episode(20, [(:monday, 540)])
  [way] = ways_to_fit(shortlist, lesson_of("b", [Version { episodes: [part, part] }]), 8)
    else panic("there's one way")
  expect way.changed == on_mondays("a", 15, 28)
}

test "a listed lesson's old airing is free for the one that gives way" {
  var shortlist = Shortlist(Connection { listening_minutes: 60 })
  expect shortlist.add(on_mondays("a", 1, 8)) and shortlist.add(on_mondays("b", 8, 8))
  [way] = ways_to_fit(shortlist, on_mondays("b", 8, 8).lesson, 1) else panic("there's one way")
  expect way.after.bookings
    == [Booking { ..on_mondays("b", 1, 1), pupils: ["Ruby", "Tom"] }, on_mondays("a", 8, 8)]
}
