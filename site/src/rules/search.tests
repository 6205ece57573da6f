import ../school/library
import ./calendar { Day }
import ./connection { Connection }
import ./samples { file, lesson_of, video_booking }

fn ids(lessons: [Lesson]) -> List<Text> { lessons.map(lesson => lesson.id) }

test "a search needs every word, in any order and any case, within the topic" {
  expect ids(matching(library.lessons, none, " TORCH  ")) == ["moon", "circuits"]
  expect ids(matching(library.lessons, none, "orange torch")) == ["moon"]
  expect matching(library.lessons, :maths, "torch").is_empty()
  expect matching(library.lessons, :maths, "").size == 6
}

test "the knock-on names what goes lighter and what drops out, but not what was already out" {
  shortlist = Shortlist(Connection { nightly_megabytes: 50 })
  booking = video_booking("added", 150, 4)
  lessons = [
    booking.lesson,
    lesson_of("small", [file(:video, 50)]),
    lesson_of("flexible", [file(:video, 51), file(:audio, 5)]),
    lesson_of("rigid", [file(:video, 51)]),
    lesson_of("huge", [file(:video, 201)]),
  ]
  listings = lessons.map(lesson => listing(shortlist, Request { pupils: ["Ruby"], due: 4 }, lesson))
  expect knock_on(shortlist, booking, listings)
    == KnockOn { lighter: ["flexible"], dropped: ["rigid"] }
}

// Some lessons have a version picked, and that may be one that can't be offered.
fn cards(shortlist: Shortlist, request: Request, picks: [u8?]) -> List<Listing> {
  List.filled_by(library.lessons.size, at => {
    lesson = library.lessons[at]
    pick = picks[at % picks.size].map(number => Size(Int(number) % lesson.versions.size))
    listing(shortlist, request, lesson, pick: pick)
  })
}

test "a card warns of just the lessons whose selected version or date changes when it's added" (
  nightly: u8,
  due: Day,
  picks: [u8?; 24],
  additions: List<(u8, u8)>,
) {
  set_time_limit(120s)
  var shortlist =
    Shortlist(Connection { nightly_megabytes: nightly, listening_minutes: 40, mail_day: :thursday })
  request = Request { pupils: ["Ruby"], due }
  at_first = cards(shortlist, request, picks)
  for (number, choice) in additions {
    before = cards(shortlist, request, picks)
    added = before[Int(number) % before.size]
    offer = added.offer(Int(choice) % added.outcomes.size) else continue
    warned = knock_on(shortlist, offer.booking, before)
    promised = delivery.schedules(shortlist)
    expect shortlist.add(offer.booking)

    var seen = KnockOn {}
    for schedule in promised {
      (lesson, was) = (schedule.booking.lesson, schedule.complete_on())
      now = delivery.schedule_of(shortlist, lesson.id)?.complete_on() else panic("it came off")
      if now > was {
        seen.delays.push(Delay { lesson_id: lesson.id, title: lesson.title, was, now })
      }
    }

    for at, card in cards(shortlist, request, picks) {
      if card.lesson == added.lesson { continue }

      // It says what it switched from, just when it no longer selects what it did at first.
      expect card.unhindered == at_first[at].chosen()
      expect card.is_squeezed() == (card.chosen() != at_first[at].chosen())

      was = before[at].chosen() else continue
      match card.chosen() {
        none => seen.dropped.push(card.lesson.title)
        some(now) if now > was => seen.lighter.push(card.lesson.title)
        some(now) => if now < was { seen.losing_pick.push(card.lesson.title) }
      }
    }

    expect warned == seen

    // A card that's out of date, since its lesson is now listed, warns of nothing.
    expect knock_on(shortlist, offer.booking, before) == KnockOn {}
  }
}

const quote_marks: List<Text> = ["", `"`, "'", "“", "”", "‘", "’", "“‘", "’”"]
const spaces: List<Text> = [" ", "\u{a0}", "\u{202f}", " \u{a0}"]

test "a lesson's words find the same lessons however they're quoted and spaced" (
  number: u8,
  picks: List<(u8, u8, u8, u8)>,
) {
  lesson = library.lessons[Int(number) % library.lessons.size]
  words = "{lesson.title} {lesson.summary}".split_text(" ").list()
  var bare = "", pasted = ""
  for (choice, opening, closing, space) in picks {
    word = words[Int(choice) % words.size]
    bare.add("{word} ")
    pasted.add(quote_marks[Int(opening) % quote_marks.size] + word)
    pasted.add(quote_marks[Int(closing) % quote_marks.size] + spaces[Int(space) % spaces.size])
  }

  found = ids(matching(library.lessons, none, pasted))
  expect found.has(lesson.id) and found == ids(matching(library.lessons, none, bare))
}

test "a quote mark inside a word still counts" {
  expect matching(library.lessons, none, "bi'rds").is_empty()
  expect ids(matching(library.lessons, none, "‘they’d’")) == ["letters"]
}
