import test_tabs { BrowserTab, css, open_tab }
import ../steps {
  add_as, expect_dialog_to_fit, note, open_for, open_note, open_short_note, short_box,
}
import ../titles { birds, moon, paddock, storm, tracks, water }

with test_tabs

fn short_lines(tab: BrowserTab) -> List<Text> { tab.texts(css("dialog li")) }

test "the note lists every part for both children, in the order that they come" {
  tab = open_tab("/")
  expect tab.is_disabled("Note for the family")
  add_as(tab, moon, "Radio + print")
  tab.click("Tom")
  add_as(tab, storm, "Radio + slides")

  // Tuesday's airing clashes with the storm's, so this one is heard on Thursday.
  add_as(tab, water, "Radio")
  open_note(tab)
  expect tab.texts(css("dialog dt"))
    == ["Mon 1 Feb", "Tue 2 Feb", "Thu 4 Feb", "Mon 8 Feb", "Thu 11 Feb"]
  expect tab.count(css("dialog dd")) == 6

  tab.click("Copy")
  expect tab.is_visible("The note is copied.")
  expect tab.copied() == """
    February's lessons for Gidgee Downs

    Mon 1 Feb
    - Downloaded overnight: “How a storm builds” for Tom (Slides)

    Tue 2 Feb
    - Radio at 9:15 am, 20 min: “How a storm builds” for Tom (Broadcast)

    Thu 4 Feb
    - Radio at 2:00 pm, 25 min: “Where bore water comes from” for Tom (Broadcast)
    - On the mail plane: “Why the Moon changes shape” for Ruby (Moon cards)

    Mon 8 Feb
    - Radio at 9:00 am, 20 min: “Why the Moon changes shape” for Ruby (Broadcast)

    Thu 11 Feb
    - On the mail plane: “Why the Moon changes shape” for Ruby (Moon diary, optional)

    """
}

test "the short note leaves out an extra and its day, and the note always opens in full" {
  tab = open_for("Ruby", "Mon 8 Feb")
  add_as(tab, moon, "Video")
  open_short_note(tab)
  expect tab.texts(css("dialog h2")) == ["February's lessons for Gidgee Downs"]
  expect short_lines(tab) == ["Fri 5 Feb: {moon} (Video, Ruby)"]
  expect tab.count(css("dialog dd")) == 0

  tab.click(short_box)
  expect short_lines(tab).is_empty()
  expect tab.texts(css("dialog dt, dialog dd")) == [
    "Fri 5 Feb",
    "Downloaded overnight: “{moon}” for Ruby (Video)",
    "Thu 11 Feb",
    "On the mail plane: “{moon}” for Ruby (Moon diary, optional)",
  ]

  tab.click(short_box)
  expect tab.is_checked(short_box)
  tab.click("Close")
  open_note(tab)
  expect not tab.is_checked(short_box) and tab.count(css("dialog dd")) == 2
}

test "Copy gives the form that's shown" {
  tab = open_for("Sami", "Mon 8 Feb")
  add_as(tab, birds, "Radio")
  add_as(tab, water, "Radio")
  open_short_note(tab)
  tab.click("Copy")
  expect tab.copied() == """
    February's lessons for Saltbush Camp
    Mon 1 Feb: 9:10 am Birds by ear (Episode 1)
    Tue 2 Feb: 9:00 am Where bore water comes from (Broadcast)
    Fri 5 Feb: 9:00 am Birds by ear (Episode 2)
    """

  tab.click(short_box)
  tab.click("Copy")
  full_note = tab.copied() else panic("nothing was copied")
  expect full_note.lines()[1..4]
    == ["", "Mon 1 Feb", "- Radio at 9:10 am, 15 min: “{birds}” for Sami (Episode 1)"]
}

test "a day's downloads share a line of the short note" {
  tab = open_for("Mei", "Mon 8 Feb")
  add_as(tab, moon, "Audio + slides")
  add_as(tab, tracks, "Video")
  open_short_note(tab)
  expect short_lines(tab) == ["Mon 1 Feb: {moon} (Recording); {moon} (Slides); {tracks} (Video)"]
}

test "the short note has the packs that are required" {
  tab = open_for("Jarrah", "Wed 10 Feb")
  add_as(tab, moon, "Radio + print")
  tab.click("Maths")
  add_as(tab, "Fractions of a damper", "Printed pack")
  open_short_note(tab)
  expect short_lines(tab) == [
    "Wed 3 Feb: {moon} (Moon cards); Fractions of a damper (Workbook)",
    "Mon 8 Feb: 9:00 am {moon} (Broadcast)",
  ]
}

test "the short note names the pupils on each lesson, where the station has two" {
  tab = open_for("Ruby", "Mon 8 Feb")
  add_as(tab, water, "Audio")
  tab.click("Tom")
  tab.click("Needed for Tom by Mon 8 Feb")
  tab.click("English")
  add_as(tab, "Bush ballads aloud", "Radio")
  open_short_note(tab)
  expect short_lines(tab)
    == ["Mon 1 Feb: {water} (Recording, Ruby and Tom); 2:00 pm Bush ballads aloud (Broadcast, Tom)"]
}

test "a wait for the pictures isn't next to the time of the broadcast that follows it" {
  tab = open_for("Isla", "Fri 19 Feb")
  tab.click("Everything")
  add_as(tab, paddock, "Audio + print")
  add_as(tab, water, "Radio")
  open_short_note(tab)
  expect short_lines(tab)[0]
    == "Tue 2 Feb: {paddock} (Recording, Isla, wait until Fri 19 Feb for its pictures); 9:00 am {water} (Broadcast, Isla)"
}

test "an only child's short note has the wait in brackets, and the full note has it after them" {
  tab = open_for("Mei", "Fri 12 Feb")
  tab.click("Maths")
  add_as(tab, paddock, "Audio + print")
  expect note(tab)[1].ends_with("(Recording). Wait for the pictures on Tue 9 Feb.")
  open_short_note(tab)
  expect short_lines(tab)[0]
    == "Mon 1 Feb: {paddock} (Recording, wait until Tue 9 Feb for its pictures)"
}

test "an open short note follows what another tab saves" {
  (first, second) = (open_tab("/"), open_tab("/"))
  add_as(first, moon, "Video")
  open_short_note(first)
  add_as(second, water, "Radio")
  broadcast = "Tue 2 Feb: 9:00 am {water} (Broadcast, Ruby)"
  expect short_lines(first) == [broadcast, "Fri 5 Feb: {moon} (Video, Ruby)"]

  second.click("Remove {moon}")
  first.click("Copy")
  expect first.copied() == "February's lessons for Gidgee Downs\n{broadcast}"
  second.click("Remove {water}")
  expect short_lines(first).is_empty() and first.is_checked(short_box)
}

test "the keyboard can tick the box and copy the short note, on a phone's screen" {
  tab = open_tab("/")
  add_as(tab, moon, "Audio + slides")
  tab.resize(360, 640)
  tab.press_in("Note for the family", "enter")
  tab.press("space")
  expect tab.is_checked(short_box) and tab.is_focused(short_box)
  expect_dialog_to_fit(tab, 360.0, 640.0)

  for key in ["tab", "tab", "enter"] { tab.press(key) }
  expect tab.copied() == """
    February's lessons for Gidgee Downs
    Mon 1 Feb: {moon} (Recording, Ruby); {moon} (Slides, Ruby)
    """

  tab.press("escape")
  expect tab.is_focused("Note for the family")
}
