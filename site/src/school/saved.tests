import ../rules/offers { Request, consider }

test "a shortlist loads as it was saved" (picks: List<(u8, u8, Day)>) {
  station = stations.home_of("Ruby")
  var shortlist = Shortlist(station.connection), saved = Saved()
  for (number, choice, due) in picks {
    lesson = library.lessons[Int(number) % library.lessons.size]
    version = lesson.versions[Int(choice) % lesson.versions.size]
    if consider(shortlist, Request { pupil: "Tom", due }, lesson, version) is :offered(offer) {
      expect shortlist.add(offer.booking)
    }
  }

  saved.keep(station, shortlist)
  expect json.decode<Saved>(json.encode(saved)).shortlist(station) == shortlist
}

test "entries that break the rules or make no sense are left out" {
  station = stations.home_of("Ruby")
  moon = Entry { lesson: "moon", version: 0, pupil: "Ruby", due: 8, sessions: [] }
  entries: List<Entry> = [
    Entry { ..moon, version: 2 },
    Entry { ..moon, version: 9 },
    Entry { ..moon, pupil: "Mei" },
    Entry { ..moon, lesson: "gone" },
    moon,
    Entry { ..moon, lesson: "water" },
  ]
  var saved = Saved()
  saved.households[station.id] = Household { connection: station.connection, entries }
  expect saved.shortlist(station).bookings.map(entry_for) == [moon]
}
