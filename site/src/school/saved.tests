import ../rules/offers { best_version }
import ../rules/radio
import ../rules/wishes { Wish, shortlist_from }

test "a shortlist loads as it was saved" (wishes: List<Wish>) {
  station = stations.home_of("Ruby")
  shortlist = shortlist_from(wishes, library.lessons, station.pupils, station.connection)
  var saved = Saved()
  saved.keep(station, shortlist)
  expect json.decode<Saved>(json.encode(saved)).shortlist(station) == shortlist
  expect saved.notices(station).is_empty()
}

// Each booking takes its first airings, with no thought for its pictures or for the others.
fn careless_bookings(wishes: [Wish]) -> List<SavedBooking> {
  var bookings = List<SavedBooking>()
  for wish in wishes {
    lesson = wish.lesson_from(library.lessons)
    if bookings.any(stored => stored.lesson == lesson.id) { continue }
    (version, due) = (wish.version_of(lesson), wish.due)
    sessions = radio.tune_in([], 24 * 60, version.episodes, 28) else panic("off air")
    bookings.push(SavedBooking {
      lesson: lesson.id,
      version: version.number,
      pupil: "Tom",
      due,
      sessions,
    })
  }

  bookings
}

test "each saved lesson loads as it was or is named in a notice, and stays if it can" (
  connection: Connection,
  wishes: List<Wish>,
) {
  set_time_limit(120s)
  (station, bookings) = (stations.home_of("Tom"), careless_bookings(wishes))
  var saved = Saved()
  saved.households[station.id] = Household { connection, bookings }
  (shortlist, notices) = (saved.shortlist(station), saved.notices(station))
  for stored in bookings {
    lesson = library.find(stored.lesson) else panic("it came from the library")
    is_as_saved = shortlist.bookings.map(as_saved).has(stored)
    expect notices.count(notice => notice.contains(lesson.title))
      == (if is_as_saved { 0 } else { 1 })
    expect best_version(shortlist, Request { pupils: [stored.pupil], due: stored.due }, lesson)
      is none
  }

  // Saving again doesn't lose the notices, or repeat them.
  saved.keep(station, shortlist)
  expect saved.shortlist(station) == shortlist and saved.notices(station) == notices

  // Dismissing them changes nothing else.
  saved.dismiss_notices(station)
  expect saved.shortlist(station) == shortlist and saved.notices(station).is_empty()
}

test "bookings that break the rules are refitted, those that make no sense come off, and each is told" {
  station = stations.home_of("Ruby")
  moon = SavedBooking { lesson: "moon", version: 0, pupil: "Ruby", due: 8, sessions: [] }
  bookings: List<SavedBooking> = [
    SavedBooking { ..moon, lesson: "fractions", version: 2 },
    SavedBooking { ..moon, version: 9 },
    SavedBooking { ..moon, pupil: "Mei" },
    SavedBooking { ..moon, lesson: "gone" },
    moon,
    SavedBooking { ..moon, lesson: "water" },
  ]
  var saved = Saved()
  saved.households[station.id] = Household { connection: station.connection, bookings }
  expect saved.shortlist(station).bookings.map(as_saved) == [
    moon,
    SavedBooking { ..moon, lesson: "fractions", version: 3 },
    SavedBooking { ..moon, lesson: "water", version: 1 },
  ]

  unknown = "doesn't match the school's records, and has come off the shortlist."
  expect saved.notices(station) == [
    "“Fractions of a damper” for Ruby has switched from Audio to Printed pack.",
    "“Why the Moon changes shape” for Ruby {unknown}",
    "“Why the Moon changes shape” for Mei {unknown}",
    "“gone” for Ruby {unknown}",
    "“Where bore water comes from” for Ruby has switched from Video to Audio.",
  ]
}

test "saved slides that a later lesson pushed past their broadcast move it, and that lesson stays" {
  station = stations.home_of("Isla")
  water = SavedBooking { lesson: "water", version: 1, pupil: "Isla", due: 2, sessions: [] }
  tuesday = Session { day: 2, start: 9 * 60 + 15, minutes: 20 }
  storm = SavedBooking { lesson: "storms", version: 1, pupil: "Isla", due: 8, sessions: [tuesday] }
  var saved = Saved()
  saved.households[station.id] = Household {
    connection: station.connection,
    bookings: [water, storm],
  }

  expect saved.shortlist(station).bookings.map(as_saved) == [
    water,
    SavedBooking { ..storm, sessions: [Session { day: 5, start: 14 * 60, minutes: 20 }] },
  ]
  expect saved.notices(station)
    == ["“How a storm builds” for Isla has moved, and is now heard on Fri 5 Feb at 2:00 pm."]
}

// What each version's number means in the saves that teachers already have, counting from 0. Only
// ever add to the end of a row, and write "withdrawn" for a version that the library has lost.
const saved_meanings: List<(Text, Text)> = [
  ("moon", "Video, Audio + slides, Audio, Radio + print"),
  ("water", "Video, Audio, Radio"),
  ("birds", "Audio, Radio"),
  ("tracks", "Video, Audio + slides, Printed pack"),
  ("circuits", "Video, Audio, Printed pack"),
  ("storms", "Video, Radio + slides, Radio"),
  ("fractions", "Video, Audio + slides, Audio, Printed pack"),
  ("tables", "Audio, Radio"),
  ("paddock", "Video, Audio + print, Radio + print"),
  ("rainfall", "Video, Audio + slides, Printed pack"),
  ("estimating", "Video, Audio, Radio"),
  ("angles", "Video, Audio + slides, Audio"),
  ("ballads", "Video, Audio, Radio, Printed pack"),
  ("serial", "Audio, Radio, Printed pack"),
  ("handwriting", "Video, Audio, Printed pack"),
  ("letters", "Audio + slides, Audio, Radio"),
  ("comics", "Video, Audio + slides, Printed pack"),
  ("spelling", "Radio"),
  ("pedal", "Video, Audio, Radio"),
  ("maps", "Video, Audio + slides, Radio + print"),
  ("cameleers", "Video, Audio, Radio, Printed pack"),
  ("seasons", "Video, Audio + print, Audio"),
  ("telegraph", "Audio, Radio"),
  ("space", "Video, Audio + slides, Printed pack"),
]

test "every booking that was ever saved still means the same version" {
  for (lesson, meanings) in saved_meanings {
    for version, meaning in meanings.split_text(", ").list() {
      stored = SavedBooking { lesson, version, pupil: "Tom", due: 8, sessions: [] }
      booking = stored.booking(stations.home_of("Tom"))
      loaded = booking.map(found => wording.version_name(found.version)) else "withdrawn"
      expect (lesson, loaded) == (lesson, meaning)
    }
  }

  // A new version has to be recorded too.
  recorded = saved_meanings.flat_map(((_, meanings)) => meanings.split_text(", ").list())
  expect recorded.count(meaning => meaning != "withdrawn")
    == library.lessons.sum(lesson => lesson.versions.size)
}

test "a saved booking keeps its version, though the lesson's versions are reordered or withdrawn" {
  for lesson in library.lessons {
    reordered = Lesson { ..lesson, versions: lesson.versions.reversed() }
    for version in lesson.versions {
      booking = Booking { pupils: ["Tom"], lesson, version, due: 8 }
      stored = as_saved(booking)
      expect stored.booking_of(reordered)?.version == version
      expect as_saved(Booking { ..booking, lesson: reordered }) == stored
      expect stored.booking_of(Lesson {
        ..lesson,
        versions: lesson.versions.filter(other => other != version),
      }) is none
    }
  }
}

// A household that was saved under another id would be passed over, with no notice.
test "every station keeps the id and the pupils that it's been saved with" {
  expect stations.stations.map(station => "{station.id}: {station.pupils.join(", ")}").sorted() == [
    "brolga: Mei",
    "coolibah: Lachie, Isla",
    "gidgee: Ruby, Tom",
    "mulga: Jarrah",
    "saltbush: Sami",
  ]
}

test "a lesson that's saved twice, for another child or another day, is told of" {
  station = stations.home_of("Ruby")
  moon = SavedBooking { lesson: "moon", version: 1, pupil: "Ruby", due: 8, sessions: [] }
  var saved = Saved()
  saved.households[station.id] = Household {
    connection: station.connection,
    bookings: [moon, SavedBooking { ..moon, pupil: "Tom" }, SavedBooking { ..moon, due: 2 }],
  }

  expect saved.shortlist(station).bookings.map(as_saved) == [moon]
  twice = "was saved twice, and is now only on the shortlist for Ruby, due Mon 8 Feb."
  expect saved.notices(station) == [
    "“Why the Moon changes shape” for Tom {twice}",
    "“Why the Moon changes shape” for Ruby {twice}",
  ]
}

test "a booking loads with all of its pupils, and comes off if one of them is unknown" {
  station = stations.home_of("Ruby")
  moon = SavedBooking {
    lesson: "moon",
    version: 1,
    pupil: "Ruby",
    siblings: ["Tom"],
    due: 8,
    sessions: [],
  }

  var saved = Saved()
  saved.households[station.id] = Household {
    connection: station.connection,
    bookings: [moon, SavedBooking { ..moon, lesson: "birds", siblings: ["Mei"] }],
  }

  expect saved.shortlist(station).bookings.map(booking => wording.names(booking.pupils))
    == ["Ruby and Tom"]
  expect saved.notices(station) == [
    "“Birds by ear” for Ruby and Mei doesn't match the school's records, and has come off the shortlist.",
  ]
}
