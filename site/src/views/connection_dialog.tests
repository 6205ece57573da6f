import test_tabs { BrowserTab, css, open_tab }
import ../steps {
  add, add_as, card, enter_connection, entries, entry_versions, notices, open_for, pick, reconnect,
  shortlisted,
}
import ../titles { birds, moon, torch, tracks, water }

with test_tabs

test "a smaller allowance warns of what will change, and then does just that" {
  tab = open_tab("/")
  add(tab, moon)
  add(tab, tracks)
  tab.click("Change connection")
  expect tab.is_visible("Everything on the shortlist would still arrive in time.")
  tab.type("Megabytes a night", "10")
  expect tab.texts(css(".consequences li")) == [
    "“{moon}” would switch from Video to Audio + slides.",
    "“{tracks}” couldn't arrive in time, and would come off the shortlist.",
  ]
  tab.click("Save")
  tab.reload()
  expect entries(tab) == ["Audio + slides for Ruby · 60 MB", "Complete Sat 6 Feb · due Mon 8 Feb"]
  expect tab.is_visible("20 MB free by 8 Feb")
}

test "a flooded airstrip holds the mail back, until the usual connection is restored" {
  tab = open_tab("/")
  enter_connection(tab, "Mail plane", "Mondays")
  tab.type("Airstrip", "Reopens Tue 9 Feb")
  tab.click("Save")
  expect tab.is_visible("Mondays from 9 Feb") and tab.is_visible("Lands Mon 15 Feb")
  expect tab.count(css("[data-station=gidgee] .flood")) == 1
  tab.click("Change connection")
  tab.click("Fill in the usual")
  tab.click("Save")
  expect tab.texts(css(".lane p b")) == ["60 MB a night", "40 min a day", "Thursdays"]
}

test "a form that's blank or wrong can't be saved, and one that's canceled changes nothing" {
  tab = open_tab("/")
  add(tab, birds)
  tab.click("Change connection")
  for wrong in ["", "-1", "2.5", "lots", "100001"] {
    tab.type("Megabytes a night", wrong)
    expect tab.is_disabled("Save")
  }

  tab.type("Megabytes a night", "0")
  expect not tab.is_disabled("Save")
  tab.click("Cancel")
  expect shortlisted(tab) == [birds]
  tab.click("Change connection")
  expect tab.value("Megabytes a night") == "60"
}

test "the largest allowance and listening time can be saved, but not a minute more" {
  tab = open_tab("/")
  enter_connection(tab, "Megabytes a night", "100000")
  tab.type("Radio minutes a day", "1441")
  expect tab.is_disabled("Save")
  tab.type("Radio minutes a day", "1440")
  tab.click("Save")
  expect tab.texts(css(".lane .note"))[0] == "800,000 MB free by 8 Feb"
  expect tab.texts(css(".lesson .complete")) == List.filled(6, Text("Complete Mon 1 Feb"))
}

test "less listening time takes a broadcast off the radio, and the lesson stays Tom's" {
  tab = open_tab("/")
  tab.click("Tom")
  add_as(tab, water, "Radio")
  pick(tab, "Ruby", "Wed 17 Feb")
  reconnect(tab, "Radio minutes a day", "24")
  expect entries(tab) == ["Audio for Tom · 18 MB", "Complete Mon 1 Feb · due Mon 8 Feb"]
}

test "changing one part of a connection leaves the others as they were last saved" {
  tab = open_tab("/")
  for (field, entered) in [
    ("Airstrip", "Reopens Tue 9 Feb"),
    ("Mail plane", "Mondays"),
    ("Radio minutes a day", "25"),
    ("Megabytes a night", "7"),
  ] {
    reconnect(tab, field, entered)
  }

  tab.click("Change connection")
  tab.click("Save")
  expect tab.texts(css(".lane p b")) == ["7 MB a night", "25 min a day", "Mondays from 9 Feb"]
}

test "a dialog that was left open doesn't undo a cut that another tab has saved" {
  (first, second) = (open_tab("/"), open_tab("/"))
  first.click("Change connection")
  reconnect(second, "Megabytes a night", "10")
  first.type("Mail plane", "Mondays")
  first.click("Save")
  expect second.texts(css(".lane p b")) == ["10 MB a night", "40 min a day", "Mondays"]
}

// Each field, with what one tab enters and what the other does.
const edits: List<(Text, Text, Text)> = [
  ("Megabytes a night", "7", "0"),
  ("Radio minutes a day", "25", "90"),
  ("Mail plane", "monday", "friday"),
  ("Airstrip", "9", "20"),
]

test "a save changes just the fields that were edited, whatever another tab saved meanwhile" {
  set_time_limit(120s)
  (first, second) = (open_tab("/"), open_tab("/"))
  for (edited, mine, _) in edits {
    enter_connection(first, edited, mine)
    second.click("Change connection")
    for (field, _, theirs) in edits { second.type(field, theirs) }
    second.click("Save")

    // What she sees before she saves is what's saved.
    expected = edits.map(((field, _, theirs)) => if field == edited { mine } else { theirs })
    expect edits.map(((field, _, _)) => first.value(field)) == expected
    first.click("Save")
    second.click("Change connection")
    expect edits.map(((field, _, _)) => second.value(field)) == expected

    second.click("Fill in the usual")
    second.click("Save")
  }
}

const flooded_out: List<Text> = [moon, tracks, torch]

fn with_flood_entered() -> BrowserTab {
  tab = open_for("Jarrah", "Wed 10 Feb")
  for title in flooded_out { add(tab, title) }
  enter_connection(tab, "Airstrip", "Reopens Thu 11 Feb")
  tab
}

test "a notice names the lessons that a flood took off, until it's dismissed" {
  tab = with_flood_entered()
  tab.click("Save")
  lines = flooded_out.map(
    title => "“{title}” for Jarrah, due Wed 10 Feb, came off when the connection changed."
  )
  expect tab.texts(css(".notices b")) == ["The saved shortlist for Mulga Bore has changed"]
  expect notices(tab) == lines

  tab.reload()
  for step in ["Jarrah", "Change connection", "Fill in the usual", "Save"] { tab.click(step) }
  expect shortlisted(tab).is_empty()
  tab.click("Mei")
  expect notices(tab) == lines

  tab.click("Dismiss the notice for Mulga Bore")
  tab.reload()
  expect notices(tab).is_empty()
}

test "a flood that's canceled gives no notice" {
  tab = with_flood_entered()
  tab.click("Cancel")
  expect notices(tab).is_empty() and shortlisted(tab) == flooded_out
}

test "the notice leaves out a lesson that only switches, and names all of a lesson's pupils" {
  tab = open_tab("/")
  add(tab, tracks)
  tab.click("Tom")
  tab.click("Needed for Tom by Mon 8 Feb")
  add(tab, moon)
  reconnect(tab, "Megabytes a night", "0")
  expect entry_versions(tab) == ["Radio + print for Tom · 20 min"]
  expect notices(tab)
    == ["“{tracks}” for Ruby and Tom, due Mon 8 Feb, came off when the connection changed."]
}

test "a lesson that another tab adds while the dialog is open gets its line, after the old ones" {
  (first, second) = (with_flood_entered(), open_for("Jarrah", "Wed 3 Feb"))
  second.click("Maths")
  add(second, "Fractions of a damper")
  first.click("Save")
  add(second, "How many in the mob?")
  reconnect(first, "Radio minutes a day", "0")
  expect notices(second).map(line => Text(line.cut_text("” for").0))
    == (["Fractions of a damper"] + flooded_out + ["How many in the mob?"]).map(title => "“{title}")
}

test "each station that loses its radio or its plane has its own notice to dismiss" {
  tab = open_tab("/")
  tab.click("Sami")
  add(tab, water)
  reconnect(tab, "Radio minutes a day", "0")

  tab.click("Jarrah")
  add(tab, moon)
  add(tab, water)
  enter_connection(tab, "Mail plane", "None")
  expect tab.is_disabled("Airstrip")
  tab.click("Save")
  expect shortlisted(tab) == [water]
  expect card(tab, "moon", ".never") == ["Not this month"]
  expect card(tab, "moon", ".blocked").last() == "Radio + print No plane this month"

  (mulga, saltbush) = (
    "The saved shortlist for Mulga Bore has changed",
    "The saved shortlist for Saltbush Camp has changed",
  )
  (jarrahs, samis) = (
    "“{moon}” for Jarrah, due Mon 8 Feb, came off when the connection changed.",
    "“{water}” for Sami, due Mon 8 Feb, came off when the connection changed.",
  )
  expect tab.texts(css(".notices :is(b, li)")) == [mulga, jarrahs, saltbush, samis]
  tab.click("Dismiss the notice for Mulga Bore")
  expect tab.texts(css(".notices :is(b, li)")) == [saltbush, samis]
}
