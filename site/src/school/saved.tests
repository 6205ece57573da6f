import ../rules/offers { Request, best_version, consider }
import ../rules/radio

test "a shortlist loads as it was saved" (picks: List<(u8, u8, Day)>) {
  station = stations.home_of("Ruby")
  var shortlist = Shortlist(station.connection), saved = Saved()
  for (number, choice, due) in picks {
    lesson = library.lessons[Int(number) % library.lessons.size]
    version = lesson.versions[Int(choice) % lesson.versions.size]
    if consider(shortlist, Request { pupil: "Tom", due }, lesson, version) is :offered(offer) {
      expect shortlist.add(offer.booking)
    }
  }

  saved.keep(station, shortlist)
  expect json.decode<Saved>(json.encode(saved)).shortlist(station) == shortlist
  expect saved.notices(station).is_empty()
}

// Each entry takes its first airings, with no thought for its pictures or for the other entries.
fn careless_entries(picks: [(u8, u8, Day)]) -> List<Entry> {
  var entries = List<Entry>()
  for (number, choice, due) in picks {
    lesson = library.lessons[Int(number) % library.lessons.size]
    if entries.any(entry => entry.lesson == lesson.id) { continue }
    version = Int(choice) % lesson.versions.size
    sessions =
      radio.tune_in([], 24 * 60, lesson.versions[version].episodes, 28) else panic("off air")
    entries.push(Entry { lesson: lesson.id, version, pupil: "Tom", due, sessions })
  }

  entries
}

test "each saved lesson loads as it was or is named in a notice, and stays if it can" (
  connection: Connection,
  picks: List<(u8, u8, Day)>,
) {
  set_time_limit(120s)
  (station, entries) = (stations.home_of("Tom"), careless_entries(picks))
  var saved = Saved()
  saved.households[station.id] = Household { connection, entries }
  (shortlist, notices) = (saved.shortlist(station), saved.notices(station))
  for entry in entries {
    lesson = library.find(entry.lesson) else panic("it came from the library")
    is_as_saved = shortlist.bookings.map(entry_for).has(entry)
    expect notices.count(notice => notice.contains(lesson.title))
      == (if is_as_saved { 0 } else { 1 })
    expect best_version(shortlist, Request { pupil: entry.pupil, due: entry.due }, lesson) is none
  }

  // Saving again doesn't lose the notices, or repeat them.
  saved.keep(station, shortlist)
  expect saved.shortlist(station) == shortlist and saved.notices(station) == notices
}

test "entries that break the rules are refitted, those that make no sense come off, and each is told" {
  station = stations.home_of("Ruby")
  moon = Entry { lesson: "moon", version: 0, pupil: "Ruby", due: 8, sessions: [] }
  entries: List<Entry> = [
    Entry { ..moon, lesson: "fractions", version: 2 },
    Entry { ..moon, version: 9 },
    Entry { ..moon, pupil: "Mei" },
    Entry { ..moon, lesson: "gone" },
    moon,
    Entry { ..moon, lesson: "water" },
  ]
  var saved = Saved()
  saved.households[station.id] = Household { connection: station.connection, entries }
  expect saved.shortlist(station).bookings.map(entry_for) == [
    moon,
    Entry { ..moon, lesson: "fractions", version: 3 },
    Entry { ..moon, lesson: "water", version: 1 },
  ]

  unknown = "doesn't match the school's records, and has come off the shortlist."
  expect saved.notices(station) == [
    "“Fractions of a damper” for Ruby has switched from Audio to Printed pack.",
    "“Why the Moon changes shape” for Ruby {unknown}",
    "“Why the Moon changes shape” for Mei {unknown}",
    "“gone” for Ruby {unknown}",
    "“Where bore water comes from” for Ruby has switched from Video to Audio.",
  ]
}

test "saved slides that a later lesson pushed past their broadcast move it, and that lesson stays" {
  station = stations.home_of("Isla")
  water = Entry { lesson: "water", version: 1, pupil: "Isla", due: 2, sessions: [] }
  tuesday = Session { day: 2, start: 9 * 60 + 15, minutes: 20 }
  storm = Entry { lesson: "storms", version: 1, pupil: "Isla", due: 8, sessions: [tuesday] }
  var saved = Saved()
  saved.households[station.id] = Household {
    connection: station.connection,
    entries: [water, storm],
  }

  expect saved.shortlist(station).bookings.map(entry_for)
    == [water, Entry { ..storm, sessions: [Session { day: 5, start: 14 * 60, minutes: 20 }] }]
  expect saved.notices(station)
    == ["“How a storm builds” for Isla has moved, and is now heard on Fri 5 Feb at 2:00 pm."]
}
