import ./rules/connection { Connection }
import ./rules/samples { radio_booking, video_booking }
import ./rules/wishes { Wish, shortlist_from }
import ./school/library
import ./school/stations { home_of, stations }

test "a day's broadcasts are listed by their times, whichever was added first" {
  var shortlist = Shortlist(Connection { nightly_megabytes: 50, listening_minutes: 60 })
  expect days(shortlist).is_empty()
  expect shortlist.add(radio_booking("Late", 1, 14 * 60, 20))
  expect shortlist.add(radio_booking("Early", 1, 9 * 60, 10))
  expect shortlist.add(video_booking("Film", 50, 9))
  expect full_text(home_of("Tom"), shortlist) == """
    February's lessons for Gidgee Downs

    Mon 1 Feb
    - Downloaded overnight: “Film” for Ruby (video)
    - Radio at 9:00 am, 10 min: “Early” for Tom (Episode)
    - Radio at 2:00 pm, 20 min: “Late” for Tom (Episode)

    """
}

test "a short note has a line for each day, and only names pupils where there are two" {
  var shortlist = Shortlist(Connection { nightly_megabytes: 50, listening_minutes: 60 })
  gidgee = home_of("Tom")
  expect short_text(gidgee, shortlist) == "February's lessons for Gidgee Downs"
  expect shortlist.add(radio_booking("Late", 1, 14 * 60, 20))
  expect shortlist.add(radio_booking("Early", 1, 9 * 60, 10))
  expect shortlist.add(video_booking("Film", 60, 9))
  expect short_text(gidgee, shortlist) == """
    February's lessons for Gidgee Downs
    Mon 1 Feb: 9:00 am Early (Episode, Tom); 2:00 pm Late (Episode, Tom)
    Tue 2 Feb: Film (video, Ruby)
    """

  expect short_lines(home_of("Sami"), shortlist)
    == ["Mon 1 Feb: 9:00 am Early (Episode); 2:00 pm Late (Episode)", "Tue 2 Feb: Film (video)"]
}

// Cuts the full note's text down, as the teacher did by hand. It shares no code with the short
// note, so keep it that way.
fn cut_down(full_note: Str, has_two_pupils: Bool) -> Text {
  var text = ""
  for paragraph in full_note.split_text("\n\n") {
    rows = paragraph.lines()
    if text.is_empty() {
      text.add(rows[0])
      continue
    }

    items = rows[1..].filter_map(row => cut_down_row(row, has_two_pupils))
    if not items.is_empty() { text.add("\n{rows[0]}: {items.join("; ")}") }
  }

  text
}

fn cut_down_row(row: Str, has_two_pupils: Bool) -> Text? {
  if row.ends_with(", optional)") { return none }
  var item = ""
  if row.starts_with("- Radio at ") { item.add("{between(row, "Radio at ", ",")} ") }
  item.add("{between(row, "“", "”")} ({between(row, "(", ")")}")
  if has_two_pupils { item.add(", {between(row, "” for ", " (")}") }
  if row.contains("Wait") {
    item.add(", wait until {between(row, "pictures on ", ".")} for its pictures")
  }

  item.add(")")
  item
}

fn between(row: Str, opening: Str, closing: Str) -> Text {
  rest = row.cut_text(opening).1 else panic("the row has no {opening}")
  rest.cut_text(closing).0
}

fn drawn_shortlist(station: Station, wishes: [Wish]) -> Shortlist {
  shortlist_from(wishes, library.lessons, station.pupils, station.connection)
}

test "the short note is the full note cut down, at every station" (wishes: [Wish; 12]) {
  set_time_limit(120s)
  for station in stations {
    shortlist = drawn_shortlist(station, wishes)
    expect short_text(station, shortlist)
      == cut_down(full_text(station, shortlist), station.pupils.size == 2)
  }
}

// A family could take any other date for the day of the item beside it.
test "a short line's only dates are its own, and those in a recording's brackets" (
  wishes: [Wish; 12],
) {
  set_time_limit(120s)
  for station in stations {
    for line in short_lines(station, drawn_shortlist(station, wishes)) {
      items = line.cut_text(": ").1 else panic("the line has no date")
      for item in items.split_text("; ") {
        brackets = between(item, "(", ")")
        expect not item.replace("({brackets})", "").contains("Feb")
        expect brackets.starts_with("Recording") or not brackets.contains("Feb")
      }
    }
  }
}
