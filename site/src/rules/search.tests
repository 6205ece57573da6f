import ../school/library
import ./connection { Connection }
import ./samples { file, lesson_of, video_booking }

fn ids(lessons: [Lesson]) -> List<Text> { lessons.map(lesson => lesson.id) }

test "a search needs every word, in any order and any case, within the topic" {
  expect ids(matching(library.lessons, none, " TORCH  ")) == ["moon", "circuits"]
  expect ids(matching(library.lessons, none, "orange torch")) == ["moon"]
  expect matching(library.lessons, :maths, "torch").is_empty()
  expect matching(library.lessons, :maths, "").size == 6
}

test "the knock-on names what goes lighter and what drops out, but not what was already out" {
  shortlist = Shortlist(Connection { nightly_megabytes: 50 })
  booking = video_booking("added", 150, 4)
  lessons = [
    booking.lesson,
    lesson_of("small", [file(:video, 50)]),
    lesson_of("flexible", [file(:video, 51), file(:audio, 5)]),
    lesson_of("rigid", [file(:video, 51)]),
    lesson_of("huge", [file(:video, 201)]),
  ]
  listings = lessons.map(lesson => listing(shortlist, Request { pupil: "Ruby", due: 4 }, lesson))
  expect knock_on(shortlist, booking, listings)
    == KnockOn { lighter: ["flexible"], dropped: ["rigid"] }
}
