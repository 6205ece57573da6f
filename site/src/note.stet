// The note that tells a family what to listen to and look out for, day by day. It has a full form,
// and a short one for a text message.
import ./rules/booking { Pupils }
import ./rules/calendar { Day, date_text, last_day, time_text }
import ./rules/delivery { Delivery, Route, Schedule, schedules }
import ./rules/shortlist { Shortlist }
import ./school/stations { Station }
import ./wording

// One part of a lesson, or its optional extra.
pub data Line {
  day: Day,
  route: Route,
  title: Text,
  part: Text,
  pupils: Pupils,
  // For a recording that comes before its pictures, the day that the last of them comes.
  wait_until: Day?,
  is_optional: Bool = false,
}

// All that comes on one day.
pub data NoteDay { key day: Day, lines: List<Line> }

// Days on which nothing comes are left out.
pub fn days(shortlist: Shortlist) -> List<NoteDay> {
  // The days are in order, and each has just what comes on it, from the night's downloads to the
  // plane.
  claim every later in 1..result.size { result[later - 1].day < result[later].day }
  claim every note_day in result {
    not note_day.lines.is_empty()
      and is_permutation(note_day.lines, lines(shortlist).filter(line => line.day == note_day.day))
      and (every later in 1..note_day.lines.size {
        time_of(note_day.lines[later - 1].route) <= time_of(note_day.lines[later].route)
      })
  }

  claim every line in lines(shortlist) {
    any note_day in result { note_day.day == line.day and note_day.lines.has(line) }
  }

  all = lines(shortlist).sorted_by(line => time_of(line.route))
  var found = List<NoteDay>()
  for day in 1..=last_day {
    invariant every line in all {
      line.day >= day
        or (any note_day in found { note_day.day == line.day and note_day.lines.has(line) })
    }

    today = all.filter(line => line.day == day)
    if not today.is_empty() { found.push(NoteDay { day, lines: today }) }
  }

  found
}

// The short note leaves out the optional extras, and any day that has nothing else.
fn short_days(shortlist: Shortlist) -> List<NoteDay> {
  // Every required part is there once, under its own day, and nothing else is.
  claim every later in 1..result.size { result[later - 1].day < result[later].day }
  claim every note_day in result {
    not note_day.lines.is_empty()
      and is_permutation(
        note_day.lines,
        required_lines(shortlist).filter(line => line.day == note_day.day),
      )
  }

  claim every line in required_lines(shortlist) {
    any note_day in result { note_day.day == line.day }
  }

  // The full note has those parts on the same day, and in the same order.
  claim every note_day in result {
    any full in days(shortlist) {
      full.day == note_day.day and note_day.lines == full.lines.filter(line => not line.is_optional)
    }
  }

  all = days(shortlist)
  prove every line in required_lines(shortlist) {
    any note_day in all { note_day.day == line.day and note_day.lines.has(line) }
  }

  var found = List<NoteDay>()
  for at, note_day in all {
    invariant found.is_empty() or (at > 0 and found[found.size - 1].day <= all[at - 1].day)
    invariant every full in all[..at] {
      full.lines.all(line => line.is_optional) or (any kept in found { kept.day == full.day })
    }

    required = note_day.lines.filter(line => not line.is_optional)
    if not required.is_empty() { found.push(NoteDay { day: note_day.day, lines: required }) }
  }

  found
}

spec fn required_lines(shortlist: Shortlist) -> [Line] {
  schedules(shortlist)
    .flat_map(schedule => schedule.deliveries.map(part => line_for(part, schedule)))
}

fn lines(shortlist: Shortlist) -> List<Line> {
  claim result.filter(line => not line.is_optional) == required_lines(shortlist)

  // Every part has a line for its own day.
  claim every schedule in schedules(shortlist) {
    every delivery in schedule.deliveries { result.has(line_for(delivery, schedule)) }
  }

  // Any other line is for an optional extra, on the day that it lands.
  claim every line in result {
    any schedule in schedules(shortlist) {
      (any delivery in schedule.deliveries { line == line_for(delivery, schedule) })
        or (schedule.booking.lesson.extra is some(pack)
          and line.is_optional
          and line.route == :mail
          and shortlist.connection.landing(pack) == line.day)
    }
  }

  var found = List<Line>()
  for schedule in schedules(shortlist) {
    lesson = schedule.booking.lesson
    for delivery in schedule.deliveries { found.push(line_for(delivery, schedule)) }
    if lesson.extra is some(pack) and shortlist.connection.landing(pack) is some(day) {
      extra = line_for(Delivery { part: pack.name, route: :mail, day }, schedule)
      found.push(Line { ..extra, is_optional: true })
    }
  }

  found
}

fn line_for(delivery: Delivery, schedule: Schedule) -> Line {
  claim result.day == delivery.day and result.route == delivery.route
  claim result.title == schedule.booking.lesson.title and result.part == delivery.part
  claim result.pupils == schedule.booking.pupils and not result.is_optional

  // No child is left to hear a recording while pictures that it needs are still on their way. Its
  // line has the day that the last of them comes, which both forms of the note give.
  claim if schedule.booking.lesson.needs_pictures
      and delivery.route is :satellite(_, :audio)
      and schedule.deliveries.any(seen => seen.has_pictures_after(delivery.day)) {
    result.wait_until is some(last) and schedule.has_last_pictures_on(last)
  } else {
    result.wait_until is none
  }

  Line {
    day: delivery.day,
    route: delivery.route,
    title: schedule.booking.lesson.title,
    part: delivery.part,
    pupils: schedule.booking.pupils,
    wait_until: schedule.wait_until(delivery),
  }
}

pub fn Line.full_text(self) -> Text {
  claim if @wait_until is some(last) {
    result.ends_with("Wait for the pictures on {date_text(last)}.")
  } else {
    @is_optional or result.ends_with("({@part})")
  }

  how = match @route {
    :satellite(_, _) => "Downloaded overnight"
    :radio(start, minutes) => "Radio at {time_text(start)}, {minutes} min"
    :mail => "On the mail plane"
  }

  part = if @is_optional { "{@part}, optional" } else { @part }
  waiting = @wait_until.map(day => ". Wait for the pictures on {date_text(day)}.") else ""
  "{how}: “{@title}” for {wording.names(@pupils)} ({part}){waiting}"
}

// Some families get no other note, so even this form says to wait for the pictures.
fn Line.short_text(self, station: Station) -> Text {
  // Nothing follows the brackets, where it could be read as part of the next item.
  claim result.contains("{@title} ({@part}") and result.ends_with(")")
  claim if @wait_until is some(last) {
    result.ends_with(", wait until {date_text(last)} for its pictures)")
  } else {
    result.ends_with("({@part})") or result.ends_with("({@part}, {wording.names(@pupils)})")
  }

  time = if @route is :radio(start, _) { "{time_text(start)} " } else { "" }
  names = if station.pupils.size > 1 { ", {wording.names(@pupils)}" } else { "" }
  waiting = @wait_until.map(day => ", wait until {date_text(day)} for its pictures") else ""
  "{time}{@title} ({@part}{names}{waiting})"
}

// A day begins with the night's downloads, and the plane is listed last.
fn time_of(route: Route) -> Int {
  match route {
    :satellite(_, _) => -1
    :radio(start, _) => start
    :mail => 24 * 60
  }
}

pub fn heading(station: Station) -> Text { "February's lessons for {station.name}" }

pub fn full_text(station: Station, shortlist: Shortlist) -> Text {
  var text = "{heading(station)}\n"
  for note_day in days(shortlist) {
    text.add("\n{date_text(note_day.day)}\n")
    for line in note_day.lines { text.add("- {line.full_text()}\n") }
  }

  text
}

// One line for each day.
pub fn short_lines(station: Station, shortlist: Shortlist) -> List<Text> {
  // No family misses a part because they only got the text message.
  claim every line in required_lines(shortlist) {
    if line.short_text(station) returns item {
      any text in result {
        text.starts_with("{date_text(line.day)}: ") and text.contains(item)
      }
    }
  }

  short_days(shortlist).map(note_day => note_day.short_text(station))
}

fn NoteDay.short_text(self, station: Station) -> Text {
  claim result.starts_with("{date_text(@day)}: ")
  claim every line in @lines {
    if line.short_text(station) returns item { result.contains(item) }
  }

  items = @lines.map(line => line.short_text(station))
  "{date_text(@day)}: {items.join("; ")}"
}

pub fn short_text(station: Station, shortlist: Shortlist) -> Text {
  ([heading(station)] + short_lines(station, shortlist)).join("\n")
}
