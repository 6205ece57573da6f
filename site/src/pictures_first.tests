// A lesson that needs pictures isn't heard on the radio until they're in the house, and the note
// says to wait for them if its recording comes first.
import test_tabs { css }
import ./steps {
  add, add_as, card, enter_connection, entry_dates, missed, note, open_for, open_note, reconnect,
  short_box, shortlisted,
}
import ./titles { moon, paddock, storm, tracks, water }

with test_tabs

test "a broadcast waits for the cards, and one on the plane's own day doesn't count" {
  tab = open_for("Jarrah", "Mon 8 Feb")
  expect card(tab, "moon", ".part")
    == ["Broadcast 9:00 am, 20 min Mon 8 Feb", "Moon cards by plane Wed 3 Feb"]
  expect card(tab, "moon", ".complete") == ["Complete Mon 8 Feb"]

  tab.click("Due Sun 7 Feb")
  expect missed(tab).has(moon)
  expect card(tab, "moon", ".blocked").last() == "Radio + print Pictures would miss the broadcast"
  expect tab.is_visible("Try Mon 8 Feb for {moon}")
}

test "a broadcast waits for a flooded airstrip" {
  tab = open_for("Isla", "Mon 22 Feb")
  tab.click("{moon}: Radio + print")
  expect card(tab, "moon", ".part")
    == ["Broadcast 9:00 am, 20 min Mon 22 Feb", "Moon cards by plane Fri 19 Feb"]
  tab.click("Due Sun 21 Feb")
  expect card(tab, "moon", ".blocked").last() == "Radio + print Pictures would miss the broadcast"
}

test "a later lesson can't push the slides past their broadcast" {
  tab = open_for("Isla", "Mon 8 Feb")
  add_as(tab, storm, "Radio + slides")
  expect note(tab) == [
    "Tue 2 Feb",
    "Downloaded overnight: “{storm}” for Isla (Slides)",
    "Radio at 9:15 am, 20 min: “{storm}” for Isla (Broadcast)",
  ]
  tab.click("Due Tue 2 Feb")
  expect card(tab, "water", ".blocked")
    == ["Video 310 MB, only 0 free", "Audio 18 MB, only 0 free", "Radio Clashes with “{storm}”"]
}

test "a broadcast waits for slides that are behind a more urgent download" {
  tab = open_for("Isla", "Tue 2 Feb")
  add_as(tab, water, "Audio")
  tab.click("Due Mon 8 Feb")
  expect card(tab, "storms", ".part")
    == ["Slides 24 MB Thu 4 Feb", "Broadcast 2:00 pm, 20 min Fri 5 Feb"]
}

test "slides take their turn by the broadcast's day, and the list stays in order of due date" {
  tab = open_for("Ruby", "Mon 8 Feb")
  add_as(tab, moon, "Video")
  add_as(tab, tracks, "Video")
  tab.click("{storm}: Radio + slides")
  expect card(tab, "storms", ".part")
    == ["Slides 24 MB Mon 1 Feb", "Broadcast 9:15 am, 20 min Tue 2 Feb"]
  add(tab, storm)
  expect shortlisted(tab) == [moon, tracks, storm]
  expect entry_dates(tab) == [
    "Complete Fri 5 Feb · due Mon 8 Feb",
    "Complete Mon 8 Feb · due Mon 8 Feb",
    "Complete Tue 2 Feb · due Mon 8 Feb",
  ]
  expect note(tab)[..2] == ["Mon 1 Feb", "Downloaded overnight: “{storm}” for Ruby (Slides)"]
}

test "a flood that holds up the cards moves the broadcast" {
  tab = open_for("Ruby", "Mon 15 Feb")
  add_as(tab, moon, "Radio + print")
  (cards, broadcast) = (
    "On the mail plane: “{moon}” for Ruby (Moon cards)",
    "Radio at 9:00 am, 20 min: “{moon}” for Ruby (Broadcast)",
  )
  diary = "On the mail plane: “{moon}” for Ruby (Moon diary, optional)"
  expect note(tab) == ["Thu 4 Feb", cards, "Mon 8 Feb", broadcast, "Thu 11 Feb", diary]

  enter_connection(tab, "Airstrip", "Reopens Tue 9 Feb")
  expect tab.texts(css(".consequences li")) == ["“{moon}” would be heard at another time."]
  tab.click("Save")
  expect note(tab) == ["Thu 11 Feb", cards, diary, "Mon 15 Feb", broadcast]
}

test "Undo is refused once the cards would miss the broadcast" {
  tab = open_for("Ruby", "Mon 15 Feb")
  add_as(tab, moon, "Radio + print")
  tab.click("Remove {moon}")
  reconnect(tab, "Airstrip", "Reopens Tue 9 Feb")
  tab.click("Undo")
  expect shortlisted(tab).is_empty()
  expect tab.is_visible("“{moon}” no longer fits on the shortlist.")
}

test "a recording that comes before its pictures says when they come, if the lesson needs them" {
  tab = open_for("Isla", "Fri 19 Feb")
  (windmill, letter) = ("Angles on a windmill", "A letter to the city")
  tab.click("Everything")
  add_as(tab, paddock, "Audio + print")
  add_as(tab, windmill, "Audio + slides")
  add_as(tab, letter, "Audio + slides")
  expect note(tab) == [
    "Tue 2 Feb",
    "Downloaded overnight: “{paddock}” for Isla (Recording). Wait for the pictures on Fri 19 Feb.",
    "Wed 3 Feb",
    "Downloaded overnight: “{windmill}” for Isla (Recording). Wait for the pictures on Wed 10 Feb.",
    "Wed 10 Feb",
    "Downloaded overnight: “{windmill}” for Isla (Slides)",
    "Thu 11 Feb",
    "Downloaded overnight: “{letter}” for Isla (Recording)",
    "Sun 14 Feb",
    "Downloaded overnight: “{letter}” for Isla (Slides)",
    "Fri 19 Feb",
    "On the mail plane: “{paddock}” for Isla (Paddock plans)",
    "On the mail plane: “{letter}” for Isla (Stamped envelopes, optional)",
  ]
}

test "a recording waits for a pack that lands on its own day, in both copied notes too" {
  tab = open_for("Ruby", "Mon 8 Feb")
  tab.click("Everything")
  add_as(tab, tracks, "Video")
  add_as(tab, paddock, "Audio + print")
  open_note(tab)
  tab.click("Copy")
  expect tab.copied() == """
    February's lessons for Gidgee Downs

    Thu 4 Feb
    - Downloaded overnight: “Who left these tracks?” for Ruby (Video)
    - Downloaded overnight: “{paddock}” for Ruby (Recording). Wait for the pictures on Thu 4 Feb.
    - On the mail plane: “{paddock}” for Ruby (Paddock plans)

    """

  tab.click(short_box)
  tab.click("Copy")
  recording = "{paddock} (Recording, Ruby, wait until Thu 4 Feb for its pictures)"
  expect tab.copied() == """
    February's lessons for Gidgee Downs
    Thu 4 Feb: Who left these tracks? (Video, Ruby); {recording}; {paddock} (Paddock plans, Ruby)
    """
}

test "a recording doesn't wait for slides that come the same night, or for an optional extra" {
  tab = open_for("Ruby", "Mon 8 Feb")
  add_as(tab, moon, "Audio + slides")
  expect note(tab) == [
    "Mon 1 Feb",
    "Downloaded overnight: “{moon}” for Ruby (Recording)",
    "Downloaded overnight: “{moon}” for Ruby (Slides)",
    "Thu 11 Feb",
    "On the mail plane: “{moon}” for Ruby (Moon diary, optional)",
  ]
}
