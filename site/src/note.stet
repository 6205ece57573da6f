// The note that tells a family what to listen to and look out for, day by day.
import ./rules/calendar { Day, date_text, last_day, time_text }
import ./rules/delivery { Delivery, Route, schedules }
import ./rules/shortlist { Shortlist }

pub data Line { day: Day, route: Route, text: Text }
pub data Entry { key day: Day, lines: List<Line> }

// Days on which nothing comes are left out.
pub fn entries(shortlist: Shortlist) -> List<Entry> {
  all = lines(shortlist).sorted_by(line => time_of(line.route))
  var found = List<Entry>()
  for day in 1..=last_day {
    today = all.filter(line => line.day == day)
    if not today.is_empty() { found.push(Entry { day, lines: today }) }
  }

  found
}

fn lines(shortlist: Shortlist) -> List<Line> {
  var found = List<Line>()
  for schedule in schedules(shortlist) {
    lesson = schedule.booking.lesson
    about = "“{lesson.title}” for {schedule.booking.pupil}"
    for delivery in schedule.deliveries { found.push(line_for(delivery, about)) }
    if lesson.extra is some(pack) and shortlist.connection.landing(pack) is some(day) {
      found.push(line_for(Delivery { part: "{pack.name}, optional", route: :mail, day }, about))
    }
  }

  found
}

fn line_for(delivery: Delivery, about: Str) -> Line {
  how = match delivery.route {
    :satellite(_, _) => "Downloaded overnight"
    :radio(start, minutes) => "Radio at {time_text(start)}, {minutes} min"
    :mail => "On the mail plane"
  }

  Line { day: delivery.day, route: delivery.route, text: "{how}: {about} ({delivery.part})" }
}

// A day begins with the night's downloads, and the plane is listed last.
fn time_of(route: Route) -> Int {
  match route {
    :satellite(_, _) => -1
    :radio(start, _) => start
    :mail => 24 * 60
  }
}

pub fn plain_text(heading: Str, days: [Entry]) -> Text {
  var text = "{heading}\n"
  for entry in days {
    text.add("\n{date_text(entry.day)}\n")
    for line in entry.lines { text.add("- {line.text}\n") }
  }

  text
}
