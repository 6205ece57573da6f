// Short ways to write a lesson's versions, for the library.
import ../rules/calendar { Day, Weekday }
import ../rules/lesson { Download, Episode, Pack, Slot, Version }

pub fn numbered(number: Size, take version: Version) -> Version { Version { ..version, number } }

pub fn video(megabytes: u16) -> Version {
  Version { downloads: [Download { name: "Video", medium: :video, megabytes }] }
}

pub fn audio(megabytes: u16) -> Version {
  Version { downloads: [Download { name: "Recording", medium: :audio, megabytes }] }
}

pub fn at(weekday: Weekday, hour: Int, minute: Int = 0) -> Slot {
  Slot { weekday, start: hour * 60 + minute }
}

pub fn radio(minutes: u8, slots: [Slot]) -> Version {
  Version { episodes: [Episode { name: "Broadcast", minutes, slots }] }
}

// A serial has one episode at each of these slots.
pub fn serial(minutes: u8, slots: [Slot]) -> Version {
  var version = Version {}
  for i, slot in slots {
    version.episodes.push(Episode { name: "Episode {i + 1}", minutes, slots: [slot] })
  }

  version
}

pub fn printed(name: Str, ready: Day) -> Version { with_pack(Version {}, name, ready) }

pub fn with_slides(take version: Version, megabytes: u16) -> Version {
  version.downloads.push(Download { name: "Slides", medium: :pictures, megabytes })
  version
}

pub fn with_pack(take version: Version, name: Str, ready: Day) -> Version {
  version.packs.push(Pack { name, ready })
  version
}
