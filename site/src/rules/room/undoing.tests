import ../connection { Connection }
import ./setups { files, on_mondays, ways_to_fit }

test "Undo gives each lesson its old place, and keeps what has been added since" {
  var shortlist = Shortlist(Connection { nightly_megabytes: 100 })
  (a, b, c) = (files("a", [5], 1), files("b", [80, 10], 1), files("c", [5], 1))
  (d, e, later) = (files("d", [50], 2), files("e", [5], 2), files("later", [5], 1))
  for booking in [a, b, c, d, e] { expect shortlist.add(booking) }
  [way] = ways_to_fit(shortlist, d.lesson, 1) else panic("there's one way")
  var now = copy way.after
  expect now.add(later)
  expect undo(way, now).bookings == [a, b, c, later, d, e]
}

test "Undo is refused if only the second of the old bookings no longer fits" {
  var shortlist = Shortlist(Connection { listening_minutes: 60 })
  expect shortlist.add(on_mondays("a", 1, 8)) and shortlist.add(on_mondays("b", 15, 15))
  [way] = ways_to_fit(shortlist, on_mondays("b", 15, 15).lesson, 1) else panic("there's one way")
  var now = copy way.after
  expect now.add(on_mondays("c", 15, 15))
  expect undo(way, now) fails Hindrance.no_room("b")
}
