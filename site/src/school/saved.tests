import ../rules/offers { Request, best_version, consider }
import ../rules/radio

test "a shortlist loads as it was saved" (picks: List<(u8, u8, Day)>) {
  station = stations.home_of("Ruby")
  var shortlist = Shortlist(station.connection), saved = Saved()
  for (number, choice, due) in picks {
    lesson = library.lessons[Int(number) % library.lessons.size]
    version = lesson.versions[Int(choice) % lesson.versions.size]
    if consider(shortlist, Request { pupil: "Tom", due }, lesson, version) is :offered(offer) {
      expect shortlist.add(offer.booking)
    }
  }

  saved.keep(station, shortlist)
  expect json.decode<Saved>(json.encode(saved)).shortlist(station) == shortlist
  expect saved.notices(station).is_empty()
}

// Each entry takes its first airings, with no thought for its pictures or for the other entries.
fn careless_entries(picks: [(u8, u8, Day)]) -> List<Entry> {
  var entries = List<Entry>()
  for (number, choice, due) in picks {
    lesson = library.lessons[Int(number) % library.lessons.size]
    if entries.any(entry => entry.lesson == lesson.id) { continue }
    version = Int(choice) % lesson.versions.size
    sessions =
      radio.tune_in([], 24 * 60, lesson.versions[version].episodes, 28) else panic("off air")
    entries.push(Entry { lesson: lesson.id, version, pupil: "Tom", due, sessions })
  }

  entries
}

test "each saved lesson loads as it was or is named in a notice, and stays if it can" (
  connection: Connection,
  picks: List<(u8, u8, Day)>,
) {
  (station, entries) = (stations.home_of("Tom"), careless_entries(picks))
  var saved = Saved()
  saved.households[station.id] = Household { connection, entries }
  (shortlist, notices) = (saved.shortlist(station), saved.notices(station))
  for entry in entries {
    lesson = library.find(entry.lesson) else panic("it came from the library")
    is_as_saved = shortlist.bookings.map(entry_for).has(entry)
    expect notices.count(notice => notice.contains(lesson.title))
      == (if is_as_saved { 0 } else { 1 })
    expect best_version(shortlist, Request { pupil: entry.pupil, due: entry.due }, lesson) is none
  }

  // Saving again doesn't lose the notices, or repeat them.
  saved.keep(station, shortlist)
  expect saved.shortlist(station) == shortlist and saved.notices(station) == notices
}

test "entries that break the rules or make no sense are left out" {
  station = stations.home_of("Ruby")
  moon = Entry { lesson: "moon", version: 0, pupil: "Ruby", due: 8, sessions: [] }
  entries: List<Entry> = [
    Entry { ..moon, version: 2 },
    Entry { ..moon, version: 9 },
    Entry { ..moon, pupil: "Mei" },
    Entry { ..moon, lesson: "gone" },
    moon,
    Entry { ..moon, lesson: "water" },
  ]
  var saved = Saved()
  saved.households[station.id] = Household { connection: station.connection, entries }
  expect saved.shortlist(station).bookings.map(entry_for) == [moon]
}
