// Small bookings to make room among, and the ways for Tom to get a lesson.
import ../booking { Booking, Session }
import ../calendar { Day }
import ../holding { Need }
import ../lesson { Lesson, Version }
import ../samples { episode, file, lesson_of }
import ../shortlist { Shortlist }
import ./wanting { want_of }
import ./ways { Way, ways_for }

pub fn ways_to_fit(
  shortlist: Shortlist,
  lesson: Lesson,
  due: Day,
  pick: Size? = none,
) -> List<Way> {
  need = Need { pupil: "Tom", due, household: ["Ruby", "Tom"] }
  want = want_of(shortlist, need, lesson, pick) else panic("it needs no room")
  ways_for(want)
}

// A lesson that's booked as the first of these files.
pub fn files(id: Str, sizes: [u16], due: Day) -> Booking {
  versions = sizes.map(size => file(:video, size))
  Booking { pupils: ["Ruby"], lesson: lesson_of(id, versions), version: versions[0], due }
}

pub fn on_mondays(id: Str, day: Day, due: Day) -> Booking {
  version = Version { episodes: [episode(20, [(:monday, 540)])] }
  sessions: List<Session> = [Session { day, start: 540, minutes: 20 }]
  Booking { pupils: ["Ruby"], lesson: lesson_of(id, [version]), version, due, sessions }
}
