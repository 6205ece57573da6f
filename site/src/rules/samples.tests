// Small lessons and bookings for the rules' tests.
import ./booking { Booking }
import ./calendar { Day }
import ./lesson { Download, Lesson, Medium, Version }

pub fn file(medium: Medium, megabytes: u16) -> Version {
  Version { downloads: [Download { name: medium.name, medium, megabytes }] }
}

pub fn lesson_of(id: Str, versions: List<Version>, needs_pictures: Bool = false) -> Lesson {
  Lesson { id, topic: :science, title: id, summary: "", needs_pictures, versions }
}

pub fn video_booking(id: Str, megabytes: u16, due: Day) -> Booking {
  version = file(:video, megabytes)
  Booking { pupil: "Ruby", lesson: lesson_of(id, [version]), version, due }
}
