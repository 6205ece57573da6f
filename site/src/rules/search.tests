import ../school/library
import ./calendar { Day }
import ./connection { Connection }
import ./samples { file, lesson_of, video_booking }

fn ids(lessons: [Lesson]) -> List<Text> { lessons.map(lesson => lesson.id) }

test "a search needs every word, in any order and any case, within the topic" {
  expect ids(matching(library.lessons, none, " TORCH  ")) == ["moon", "circuits"]
  expect ids(matching(library.lessons, none, "orange torch")) == ["moon"]
  expect matching(library.lessons, :maths, "torch").is_empty()
  expect matching(library.lessons, :maths, "").size == 6
}

test "the knock-on names what goes lighter and what drops out, but not what was already out" {
  shortlist = Shortlist(Connection { nightly_megabytes: 50 })
  booking = video_booking("added", 150, 4)
  lessons = [
    booking.lesson,
    lesson_of("small", [file(:video, 50)]),
    lesson_of("flexible", [file(:video, 51), file(:audio, 5)]),
    lesson_of("rigid", [file(:video, 51)]),
    lesson_of("huge", [file(:video, 201)]),
  ]
  listings = lessons.map(lesson => listing(shortlist, Request { pupil: "Ruby", due: 4 }, lesson))
  expect knock_on(shortlist, booking, listings)
    == KnockOn { lighter: ["flexible"], dropped: ["rigid"] }
}

test "a card warns of just the lessons that go lighter or drop out when it's added" (
  nightly: u8,
  due: Day,
  picks: List<(u8, u8)>,
) {
  set_time_limit(120s)
  var shortlist =
    Shortlist(Connection { nightly_megabytes: nightly, listening_minutes: 40, mail_day: :thursday })
  request = Request { pupil: "Ruby", due }
  for (number, choice) in picks {
    before = library.lessons.map(lesson => listing(shortlist, request, lesson))
    picked = before[Int(number) % before.size]
    offer = picked.offer(Int(choice) % picked.outcomes.size) else continue
    warned = knock_on(shortlist, offer.booking, before)
    expect shortlist.add(offer.booking)

    var seen = KnockOn {}
    for was in before {
      now = listing(shortlist, request, was.lesson)
      if was.lesson == picked.lesson or now.best() == was.best() { continue }
      if now.best() is none {
        seen.dropped.push(was.lesson.title)
      } else {
        seen.lighter.push(was.lesson.title)
      }
    }

    expect warned == seen

    // A card that's out of date, since its lesson is now listed, warns of nothing.
    expect knock_on(shortlist, offer.booking, before) == KnockOn {}
  }
}
