// Puts the rules' values into words, for the cards, the dialogs, the toasts and the notices. The
// family's note has its own sentences, in note.stet, and fixed labels are in their views.
import ./rules/booking { Booking, Pupils, Session }
import ./rules/calendar { date_text, time_text }
import ./rules/connection { Connection }
import ./rules/delays { Delay }
import ./rules/delivery { Route, Schedule }
import ./rules/holding { Need }
import ./rules/lesson { Version }
import ./rules/offers { Obstacle }
import ./rules/rebooking { Fate }
import ./rules/refusal { Refusal }
import ./rules/room/undoing { Hindrance }
import ./rules/search { KnockOn }

// Lessons and their versions

pub fn megabytes(amount: Int) -> Text { "{amount.with_commas()} MB" }

pub fn names(pupils: Pupils) -> Text { pupils.join(" and ") }

// The name comes from the parts, so it can't promise something that isn't there.
pub fn version_name(version: Version) -> Text {
  var kinds = List<Text>()
  if not version.episodes.is_empty() { kinds.push("radio") }
  for download in version.downloads {
    kinds.push(match download.medium {
      :video => "video"
      :pictures => "slides"
      :audio => "audio"
    })
  }

  if not version.packs.is_empty() {
    kinds.push(if kinds.is_empty() { "printed pack" } else { "print" })
  }

  name = kinds.join(" + ")
  "{name[..1].upper_ascii()}{name[1..]}"
}

pub fn cost(version: Version) -> Text {
  var costs = List<Text>()
  if version.megabytes() > 0 { costs.push(megabytes(version.megabytes())) }
  if version.minutes() > 0 { costs.push("{version.minutes()} min") }
  if costs.is_empty() { "No data" } else { costs.join(", ") }
}

pub fn route(found: Route) -> Text {
  match found {
    :satellite(size, _) => megabytes(size)
    :radio(start, minutes) => "{time_text(start)}, {minutes} min"
    :mail => "by plane"
  }
}

fn airings(sessions: [Session]) -> Text {
  sessions.map(session => "{date_text(session.day)} at {time_text(session.start)}").join(" and ")
}

// Connections

pub fn satellite(connection: Connection) -> Text {
  if connection.has_satellite() {
    "{megabytes(connection.nightly_megabytes)} a night"
  } else {
    "No satellite"
  }
}

pub fn radio(connection: Connection) -> Text {
  if connection.has_radio() { "{connection.listening_minutes} min a day" } else { "No radio" }
}

pub fn mail(connection: Connection) -> Text {
  weekday = connection.mail_day else return "No mail plane"
  if connection.airstrip_opens == 1 { return "{weekday.label}s" }
  "{weekday.label}s from {connection.airstrip_opens} Feb"
}

// What a card warns of

pub fn obstacle(found: Obstacle) -> Text {
  match found {
    :already_listed => "Already on the shortlist"
    :no_pictures => "No pictures"
    :no_satellite => "No satellite"
    :too_big(needed, spare) => "{megabytes(needed)}, only {spare.with_commas()} free"
    :no_radio => "No radio"
    :not_on_air => "Not on air in time"
    :clash(title) => "Clashes with “{title}”"
    :no_listening_time => "Not enough listening time"
    :no_plane => "No plane this month"
    :late_plane(day) => "Lands {date_text(day)}"
    :pictures_too_late => "Pictures would miss the broadcast"
  }
}

// What would become of the other cards. It's none if the only effects are delays.
pub fn knock_on(effect: KnockOn) -> Text? {
  if effect == KnockOn {} { return "Leaves the others here as they are" }

  var results = List<Text>()
  if not effect.lighter.is_empty() {
    results.push("{name_or_count(effect.lighter)} would go lighter")
  }

  if not effect.losing_pick.is_empty() {
    results.push("{name_or_count(effect.losing_pick)} would lose the version that you picked")
  }

  if not effect.dropped.is_empty() {
    results.push("{name_or_count(effect.dropped)} would drop out")
  }

  if results.is_empty() { none } else { results.join(", and ") }
}

fn name_or_count(titles: [Text]) -> Text {
  if titles.size == 1 { "“{titles[0]}”" } else { "{titles.size} lessons" }
}

pub fn delay(found: Delay) -> Text {
  "“{found.title}” would be complete {date_text(found.now)}, not {date_text(found.was)}."
}

pub fn out_of_reach(need: Need) -> Text { "can't reach {need.pupil} by {date_text(need.due)}" }

// What a change would do

// What holding or changing a lesson would make of it.
pub fn if_changed(was: Booking, changed: Schedule) -> Text {
  (now, name) = (changed.booking, version_name(changed.booking.version))
  change = if now.version != was.version {
    "become {name}"
  } else if now.sessions != was.sessions {
    "stay {name} and be heard at another time"
  } else {
    "stay {name}"
  }

  "It would {change}, complete {date_text(changed.complete_on())}."
}

// These two follow the titles of the lessons in a way to make room.
pub fn gives_way(was: Booking, changed: Schedule) -> Text {
  now = changed.booking
  (from, to) = (version_name(was.version), version_name(now.version))
  if now.version != was.version {
    return "for {names(now.pupils)} goes from {from} to {to}. {arrival(changed)}"
  }

  move = "moves from {airings(was.sessions)} to {airings(now.sessions)}"
  "for {names(now.pupils)} stays {to}, and {move}. Complete {date_text(changed.complete_on())}."
}

pub fn gets_room(wanted: Schedule) -> Text {
  booking = wanted.booking
  "for {names(booking.pupils)} comes as {version_name(booking.version)}. {arrival(wanted)}"
}

fn arrival(schedule: Schedule) -> Text {
  (sessions, day) = (schedule.booking.sessions, date_text(schedule.complete_on()))
  if sessions.is_empty() { return "Complete {day}." }
  "Heard on {airings(sessions)}, complete {day}."
}

// What Change connection says beforehand.
pub fn fate(booking: Booking, found: Fate) -> Text? {
  change = match found {
    :unchanged => return none
    :moved_broadcast(_) => "would be heard at another time"
    :switched(version) =>
      "would switch from {version_name(booking.version)} to {version_name(version)}"
    :dropped => "couldn't arrive in time, and would come off the shortlist"
    :listed_twice(pupils, _) => "would only be on the shortlist for {names(pupils)}"
  }

  "“{booking.lesson.title}” {change}."
}

// Refusals

pub fn refusal(found: Refusal) -> Text {
  match found {
    :already_listed(title, pupils) => "“{title}” is already on the shortlist for {names(pupils)}."
    :no_room(title) => "“{title}” no longer fits on the shortlist."
    :out_of_reach(title, need) => "“{title}” {out_of_reach(need)}."
    :cannot_undo(reason) => "That can't be undone, because {hindrance(reason)}."
    :out_of_date => "That wasn't saved, since another tab has just changed the shortlist."
  }
}

fn hindrance(found: Hindrance) -> Text {
  match found {
    :removed(title) => "“{title}” has come off the shortlist"
    :changed(title) => "“{title}” has been changed since"
    :no_room(title) => "“{title}” no longer fits as it was"
  }
}

// Notices

pub fn came_off(booking: Booking) -> Text {
  claim result.contains(booking.lesson.title)

  lesson = "“{booking.lesson.title}” for {names(booking.pupils)}"
  "{lesson}, due {date_text(booking.due)}, came off when the connection changed."
}

// What became of a saved booking as it was loaded.
pub fn refitted(booking: Booking, found: Fate) -> Text? {
  change = match found {
    :unchanged => return none
    :moved_broadcast(sessions) => "has moved, and is now heard on {airings(sessions)}"
    :switched(version) =>
      "has switched from {version_name(booking.version)} to {version_name(version)}"
    :dropped => "can't arrive by {date_text(booking.due)}, and has come off the shortlist"
    :listed_twice(pupils, due) =>
      "was saved twice, and is now only on the shortlist for {names(pupils)}, due {date_text(due)}"
  }

  "“{booking.lesson.title}” for {names(booking.pupils)} {change}."
}

pub fn unrecognised(title: Str, pupils: Pupils) -> Text {
  "“{title}” for {names(pupils)} doesn't match the school's records, and has come off the shortlist."
}
