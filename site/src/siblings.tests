// Brothers and sisters share a shortlist, and a lesson on it is held to the date that either needs.
import test_tabs { css, open_tab }
import ./steps {
  add, add_as, card, entries, entry_dates, entry_versions, missed, note, offered, open_for, pick,
  reconnect, shortlisted, undo_in_unheard_save,
}
import ./titles { birds, moon, torch, tracks, water }

with test_tabs

test "brothers and sisters share an allowance, and other households don't" {
  tab = open_tab("/")
  add(tab, moon)
  tab.click("Tom")
  expect missed(tab) == [torch]
  expect card(tab, "moon", "p") == ["On the shortlist for Ruby, complete Fri 5 Feb"]
  tab.click("Due Thu 4 Feb")
  expect card(tab, "moon", "p") == ["On the shortlist for Ruby, but not complete until Fri 5 Feb"]
  tab.click("Due Mon 8 Feb")
  tab.click("Mei")
  expect shortlisted(tab).is_empty() and offered(tab).size == 6
}

test "a lesson that Tom needs sooner than Ruby can't slip past his date" {
  tab = open_for("Ruby", "Sun 28 Feb")
  add_as(tab, moon, "Video")
  pick(tab, "Tom", "Mon 8 Feb")
  tab.click("Needed for Tom by Mon 8 Feb")
  held: List<Text> = ["Video for Ruby and Tom · 260 MB", "Complete Fri 5 Feb · due Mon 8 Feb"]
  expect entries(tab) == held
  expect card(tab, "moon", "p") == ["On the shortlist for Ruby and Tom, complete Fri 5 Feb"]
  expect card(tab, "moon", "button").is_empty()

  expect card(tab, "water", ".blocked") == ["Video 310 MB, only 220 free"]
  add_as(tab, water, "Audio")
  both = held + ["Audio for Tom · 18 MB", "Complete Fri 5 Feb · due Mon 8 Feb"]
  expect entries(tab) == both

  tab.reload()
  expect entries(tab) == both
  tab.click("Remove {moon}")
  tab.click("Undo")
  expect entries(tab) == both
}

test "the card says beforehand that the lesson would go lighter, and the other stays as it is" {
  tab = open_for("Ruby", "Sun 28 Feb")
  add_as(tab, moon, "Video")
  pick(tab, "Tom", "Mon 8 Feb")
  add_as(tab, water, "Video")
  expect card(tab, "moon", ".knock-on") == ["It would become Audio + slides, complete Sun 7 Feb."]
  tab.click("Needed for Tom by Mon 8 Feb")
  expect entries(tab) == [
    "Video for Tom · 310 MB",
    "Complete Sat 6 Feb · due Mon 8 Feb",
    "Audio + slides for Ruby and Tom · 60 MB",
    "Complete Sun 7 Feb · due Mon 8 Feb",
  ]
  expect tab.is_focused(css("[data-lesson=moon]"))
}

test "a lesson goes richer sooner than lose its pictures, and one that can't come has no button" {
  tab = open_for("Ruby", "Sun 28 Feb")
  add_as(tab, moon, "Radio + print")
  add_as(tab, torch, "Video")
  pick(tab, "Tom", "Fri 5 Feb")
  expect card(tab, "circuits", "button").is_empty()
  expect card(tab, "circuits", ".knock-on") == ["It can't reach Tom by Fri 5 Feb."]
  tab.click("Needed for Tom by Fri 5 Feb")
  expect entries(tab) == [
    "Audio + slides for Ruby and Tom · 60 MB",
    "Complete Mon 1 Feb · due Fri 5 Feb",
    "Video for Ruby · 340 MB",
    "Complete Sun 7 Feb · due Sun 28 Feb",
  ]
}

test "a later date only adds the name, and a pupil who's named can still ask for it sooner" {
  tab = open_for("Tom", "Mon 8 Feb")
  add_as(tab, moon, "Video")
  pick(tab, "Ruby", "Sun 28 Feb")
  expect card(tab, "moon", ".knock-on") == ["It would stay Video, complete Fri 5 Feb."]
  tab.click("Needed for Ruby by Sun 28 Feb")
  expect entries(tab) == ["Video for Ruby and Tom · 260 MB", "Complete Fri 5 Feb · due Mon 8 Feb"]
  expect card(tab, "moon", "button").is_empty()
  expect note(tab)[..2] == ["Fri 5 Feb", "Downloaded overnight: “{moon}” for Ruby and Tom (Video)"]

  tab.click("Due Fri 5 Feb")
  tab.click("Needed for Ruby by Fri 5 Feb")
  expect entries(tab) == ["Video for Ruby and Tom · 260 MB", "Complete Fri 5 Feb · due Fri 5 Feb"]
}

test "the names are in the station's order, and they and the date outlast a change of connection" {
  tab = open_for("Isla", "Sun 28 Feb")
  add_as(tab, moon, "Video")
  pick(tab, "Lachie", "Mon 22 Feb")
  tab.click("Needed for Lachie by Mon 22 Feb")
  reconnect(tab, "Megabytes a night", "10")
  expect entries(tab)
    == ["Audio + slides for Lachie and Isla · 60 MB", "Complete Sat 6 Feb · due Mon 22 Feb"]
}

test "a broadcast keeps its airing while that's in time, and then takes an earlier one" {
  tab = open_for("Jarrah", "Sun 28 Feb")
  tab.click("Everything")
  add_as(tab, "Times tables muster", "Radio")
  add_as(tab, "The pedal radio", "Radio")
  tab.click("Remove Times tables muster")

  // The tables had Wednesday's airing, so the pedal radio has Friday's.
  tab.click("Due Fri 5 Feb")
  expect card(tab, "pedal", ".knock-on") == ["It would stay Radio, complete Fri 5 Feb."]
  tab.click("Due Wed 3 Feb")
  expect card(tab, "pedal", ".knock-on")
    == ["It would stay Radio and be heard at another time, complete Wed 3 Feb."]
  tab.click("Needed for Jarrah by Wed 3 Feb")
  expect entries(tab)[..2] == ["Radio for Jarrah · 25 min", "Complete Wed 3 Feb · due Wed 3 Feb"]
}

test "a lesson that's held in one tab leaves less room in another, and erases nothing there" {
  (first, second) = (open_for("Ruby", "Sun 28 Feb"), open_tab("/"))
  add_as(first, moon, "Video")
  pick(first, "Tom", "Mon 8 Feb")
  add_as(second, birds, "Audio")
  expect card(first, "moon", ".knock-on") == ["It would stay Video, complete Fri 5 Feb."]
  first.click(css("[data-lesson=moon] button"))
  expect shortlisted(second) == [birds, moon]
  expect card(second, "water", ".blocked") == ["Video 310 MB, only 188 free"]
}

test "a name that's added between Remove and Undo moves nothing" {
  tab = open_for("Ruby", "Mon 8 Feb")
  add_as(tab, moon, "Video")
  add_as(tab, tracks, "Video")
  tab.click("Remove {tracks}")
  tab.click("Tom")
  tab.click("Needed for Tom by Mon 8 Feb")
  tab.click("Undo")
  expect entry_dates(tab)
    == ["Complete Fri 5 Feb · due Mon 8 Feb", "Complete Mon 8 Feb · due Mon 8 Feb"]
  expect shortlisted(tab) == [moon, tracks]
}

test "Needed for is refused if another tab took the room too recently for the card to show it" {
  tab = open_for("Ruby", "Sun 28 Feb")
  add_as(tab, torch, "Video")
  pick(tab, "Tom", "Mon 8 Feb")
  add_as(tab, water, "Video")
  undo_in_unheard_save(tab, () => tab.click("Remove {water}"))
  tab.click("Needed for Tom by Mon 8 Feb")
  expect tab.is_visible("“{torch}” can't reach Tom by Mon 8 Feb.")
  expect entry_versions(tab) == ["Video for Tom · 310 MB", "Video for Ruby · 340 MB"]
}
