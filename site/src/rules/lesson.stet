// A lesson comes in several versions, and each version is made of parts: files to download,
// episodes to hear on the radio, and printed packs that come in the mail.
import ./calendar { Day, Weekday }

pub table Topic | label: Str {
  science       | "Science"
  maths         | "Maths"
  english       | "English"
  history       | "People and places"
}

pub type Medium = video | pictures | audio
pub data Download { name: Text, medium: Medium, megabytes: u16 } where megabytes > 0

// The school's radio starts nothing after 7 pm, so no episode can run past midnight.
pub type AirTime = Int where 0 <= it <= 19 * 60

// An episode goes to air at each of its slots, every week.
pub data Slot { weekday: Weekday, start: AirTime }
pub data Episode { name: Text, minutes: u8, slots: List<Slot> } where minutes > 0

// `ready` is the first day that the school can have the pack at the airfield.
pub data Pack { name: Text, ready: Day }

// Every part of a version is required.
pub data Version {
  // A saved shortlist knows it by this. It has nothing to do with its place in the lesson's list.
  number: Size = 0,
  downloads: List<Download> = [],
  episodes: List<Episode> = [],
  packs: List<Pack> = [],
}

pub data Lesson {
  key id: Text,
  topic: Topic,
  title: Text,
  summary: Text,
  needs_pictures: Bool,
  // These go from the richest to the lightest.
  versions: List<Version>,
  // Something nice to have. The lesson doesn't wait for it, and so can't count on its pictures.
  extra: Pack? = none,
}

// Claims use this in place of `megabytes`, so they don't share a slip in it, and can't overflow.
pub spec fn Version.total_megabytes(self) -> Int {
  claim result >= 0

  @downloads.sum(download => Int(download.megabytes))
}

pub fn Version.megabytes(self) -> Int {
  claim result == @total_megabytes()

  @downloads.sum(download => Int(download.megabytes))
}

pub fn Version.minutes(self) -> Int { @episodes.sum(episode => Int(episode.minutes)) }

pub fn Version.downloads_pictures(self) -> Bool {
  @downloads.any(download => download.medium != :audio)
}

pub fn Version.is_audio_alone(self) -> Bool { @packs.is_empty() and not @downloads_pictures() }

pub fn Lesson.works_as(self, version: Version) -> Bool {
  spec has_something_to_see = version.packs.size > 0
    or (any download in version.downloads { download.medium is :video | :pictures })
  claim result == (has_something_to_see or not @needs_pictures)

  not (@needs_pictures and version.is_audio_alone())
}
