// Drawn choices of lesson, for the generated tests.
import ./booking { Booking, Pupils }
import ./calendar { Day }
import ./connection { Connection }
import ./lesson { Lesson, Version }
import ./offers { Request, consider }
import ./shortlist { Shortlist }

// Each number picks from whatever the test has to choose from.
pub data Wish { lesson: u8, version: u8, pupil: u8, due: Day }

pub fn Wish.lesson_from(self, lessons: [Lesson]) -> Lesson { lessons[Int(@lesson) % lessons.size] }
pub fn Wish.pick_for(self, lesson: Lesson) -> Size { Int(@version) % lesson.versions.size }
pub fn Wish.version_of(self, lesson: Lesson) -> Version { lesson.versions[@pick_for(lesson)] }
pub fn Wish.pupil_from(self, household: [Text]) -> Text { household[Int(@pupil) % household.size] }

// Any one of the household's pupils, or all of them.
fn Wish.pupils_from(self, household: [Text]) -> Pupils {
  [household.get(Int(@pupil) % (household.size + 1)) else return household]
}

// Adds the version if it's offered, and returns its booking.
pub fn add_if_offered(
  edit shortlist: Shortlist,
  request: Request,
  lesson: Lesson,
  version: Version,
) -> Booking? {
  :offered(offer) = consider(shortlist, request, lesson, version) else return none
  expect shortlist.add(offer.booking)
  offer.booking
}

// A shortlist with each wish that can be granted, in turn.
pub fn shortlist_from(
  wishes: [Wish],
  lessons: [Lesson],
  household: [Text],
  connection: Connection,
) -> Shortlist {
  var shortlist = Shortlist(connection)
  for wish in wishes {
    lesson = wish.lesson_from(lessons)
    request = Request { pupils: wish.pupils_from(household), due: wish.due }
    _ = add_if_offered(edit shortlist, request, lesson, wish.version_of(lesson))
  }

  shortlist
}
