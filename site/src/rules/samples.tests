// Small lessons and bookings for the rules' tests.
import ./booking { Booking, Session }
import ./calendar { Day, Weekday, weekday_of }
import ./lesson { AirTime, Download, Episode, Lesson, Medium, Slot, Version }

pub fn file(medium: Medium, megabytes: u16) -> Version {
  Version { downloads: [Download { name: medium.name, medium, megabytes }] }
}

pub fn lesson_of(id: Str, versions: List<Version>, needs_pictures: Bool = false) -> Lesson {
  Lesson { id, topic: :science, title: id, summary: "", needs_pictures, versions }
}

pub fn video_booking(id: Str, megabytes: u16, due: Day) -> Booking {
  version = file(:video, megabytes)
  Booking { pupils: ["Ruby"], lesson: lesson_of(id, [version]), version, due }
}

pub fn episode(minutes: u8, slots: [(Weekday, AirTime)]) -> Episode {
  Episode {
    name: "Episode",
    minutes,
    slots: slots.map(((weekday, start)) => Slot { weekday, start }),
  }
}

pub fn radio_booking(id: Str, day: Day, start: AirTime, minutes: u8) -> Booking {
  version = Version { episodes: [episode(minutes, [(weekday_of(day), start)])] }
  sessions: List<Session> = [Session { day, start, minutes }]
  Booking { pupils: ["Tom"], lesson: lesson_of(id, [version]), version, due: day, sessions }
}
