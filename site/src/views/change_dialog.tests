import test_tabs { BrowserTab, css, open_tab }
import ../steps {
  add, add_as, another_tab_saved, card, entries, expect_dialog_to_fit, note, open_for, shortlisted,
  toggle_name, undo_in_unheard_save, with_two_videos,
}
import ../titles { moon, tracks, water }

with test_tabs

fn versions(tab: BrowserTab) -> List<Text> { tab.texts(css("dialog .version")) }
fn verdict(tab: BrowserTab) -> List<Text> { tab.texts(css("dialog form > p")) }

test "a later date gives a video back, and it can only be saved while it fits" {
  tab = open_tab("/")
  add_as(tab, moon, "Audio + slides")
  add_as(tab, water, "Video")
  tab.click("Change {moon}")
  expect versions(tab) == [
    "Video 260 MB, only 170 free",
    "Audio + slides 60 MB · 1 Feb",
    "Audio No pictures",
    "Radio + print 20 min · 8 Feb",
  ]

  tab.type("Due", "Wed 10 Feb")
  expect versions(tab)[0] == "Video 260 MB · 10 Feb" and tab.is_checked("{moon}: Audio + slides")
  tab.click("{moon}: Video")
  tab.type("Due", "Tue 9 Feb")
  expect tab.is_disabled("Save") and not tab.is_checked("{moon}: Audio + slides")
  expect verdict(tab) == ["Video can't be complete by Tue 9 Feb. Pick another version or date."]

  tab.type("Due", "Wed 10 Feb")
  expect verdict(tab) == ["It would become Video, complete Wed 10 Feb."]
  tab.click("Save")
  expect tab.is_focused("Change {moon}")
  tab.reload()
  expect shortlisted(tab) == [water, moon]
  expect entries(tab) == [
    "Video for Ruby · 310 MB",
    "Complete Sat 6 Feb · due Mon 8 Feb",
    "Video for Ruby · 260 MB",
    "Complete Wed 10 Feb · due Wed 10 Feb",
  ]
}

test "changing only names moves nothing, and someone has to stay named" {
  tab = with_two_videos()
  tab.click("Change {moon}")
  toggle_name(tab, "Tom")
  expect verdict(tab) == ["It would stay Video, complete Fri 5 Feb."]
  tab.click("Save")
  expect entries(tab)[..2]
    == ["Video for Ruby and Tom · 260 MB", "Complete Fri 5 Feb · due Mon 8 Feb"]

  tab.click("Change {moon}")
  toggle_name(tab, "Ruby")
  tab.click("Save")
  expect entries(tab)[..2] == ["Video for Tom · 260 MB", "Complete Fri 5 Feb · due Mon 8 Feb"]
  expect note(tab).has("Downloaded overnight: “{moon}” for Tom (Video)")
  expect card(tab, "moon", "button") == ["Needed for Ruby by Mon 8 Feb"]

  tab.click("Change {moon}")
  toggle_name(tab, "Tom")
  expect tab.is_disabled("Save") and verdict(tab) == ["Name at least one pupil."]
}

test "a later date is later for everyone who's named, so each can ask for it sooner again" {
  tab = open_tab("/")
  add(tab, moon)
  tab.click("Tom")
  tab.click("Needed for Tom by Mon 8 Feb")
  tab.click("Change {moon}")
  tab.type("Due", "Sat 20 Feb")
  tab.click("Save")
  expect entries(tab) == ["Video for Ruby and Tom · 260 MB", "Complete Fri 5 Feb · due Sat 20 Feb"]
  expect card(tab, "moon", "button") == ["Needed for Tom by Mon 8 Feb"]
  tab.click("Ruby")
  expect card(tab, "moon", "button") == ["Needed for Ruby by Mon 8 Feb"]
}

test "Cancel changes nothing, and nor does a Save with nothing changed" {
  tab = with_two_videos()
  before = entries(tab)
  tab.click("Change {moon}")
  tab.click("{moon}: Audio + slides")
  tab.type("Due", "Wed 3 Feb")
  tab.click("Cancel")
  expect entries(tab) == before
  tab.click("Change {moon}")
  tab.click("Save")
  expect entries(tab) == before
}

test "a station with one pupil has no names to pick, and an earlier date moves a broadcast" {
  tab = open_for("Jarrah", "Sun 28 Feb")
  tab.click("Everything")
  add_as(tab, "Times tables muster", "Radio")
  add_as(tab, "The pedal radio", "Radio")
  tab.click("Remove Times tables muster")
  tab.click("Change The pedal radio")
  expect tab.count(css("dialog [type=checkbox]")) == 0
  tab.type("Due", "Fri 5 Feb")
  expect tab.texts(css("dialog .part")) == ["Broadcast 2:10 pm, 25 min Fri 5 Feb"]
  tab.type("Due", "Thu 4 Feb")
  expect verdict(tab) == ["It would stay Radio and be heard at another time, complete Wed 3 Feb."]
  tab.click("Save")
  expect entries(tab) == ["Radio for Jarrah · 25 min", "Complete Wed 3 Feb · due Thu 4 Feb"]
}

test "a name that's taken off between Remove and Undo moves nothing" {
  tab = with_two_videos()
  tab.click("Remove {tracks}")
  tab.click("Change {moon}")
  toggle_name(tab, "Tom")
  toggle_name(tab, "Ruby")
  tab.click("Save")
  tab.click("Undo")
  expect shortlisted(tab) == [moon, tracks]
}

test "an open dialog follows another tab in whatever wasn't edited" {
  (first, second) = (with_two_videos(), open_tab("/"))
  first.click("Change {moon}")
  first.type("Due", "Wed 10 Feb")
  second.click("Change {moon}")
  second.type("Due", "Fri 5 Feb")
  second.click("{moon}: Audio + slides")
  toggle_name(second, "Tom")
  second.click("Save")
  expect verdict(first) == ["It would stay Audio + slides, complete Fri 5 Feb."]
  first.click("Save")
  expect entries(second)[2..]
    == ["Audio + slides for Ruby and Tom · 60 MB", "Complete Fri 5 Feb · due Wed 10 Feb"]
}

test "an open dialog can't be saved once another tab has taken the room, or the lesson" {
  (first, second) = (open_tab("/"), open_tab("/"))
  add_as(first, moon, "Audio + slides")
  first.click("Change {moon}")
  first.click("{moon}: Video")
  add_as(second, water, "Video")
  expect first.is_disabled("Save") and versions(first)[0] == "Video 260 MB, only 170 free"

  second.click("Remove {moon}")
  expect first.is_visible("It has come off the shortlist, so there's nothing to change.")
  first.click("Close")
  expect shortlisted(first) == [water]
}

test "Save is refused if another tab saved too recently for the dialog to have shown it" {
  tab = with_two_videos()
  undo_in_unheard_save(tab, () => {
    tab.click("Remove {tracks}")
    tab.click("Change {moon}")
    tab.click("{moon}: Audio + slides")
  })

  tab.click("Save")
  expect tab.is_visible(another_tab_saved)
  expect entries(tab)[0] == "Video for Ruby · 260 MB" and shortlisted(tab) == [moon, tracks]
  expect verdict(tab) == ["It would become Audio + slides, complete Fri 5 Feb."]
  tab.click("Save")
  expect shortlisted(tab) == [tracks, moon]
}

test "the keyboard can set all three things, on a phone's screen" {
  tab = with_two_videos()
  tab.resize(360, 640)
  tab.press_in("Change {moon}", "enter")
  expect_dialog_to_fit(tab, 360.0, 640.0)

  // Video doesn't fit by the 4th, and the keys still reach the versions that do.
  for key in ["up", "up", "up", "up", "tab", "tab", "space"] { tab.press(key) }
  expect tab.is_disabled("Save")
  for key in ["tab", "space", "tab", "tab", "enter"] { tab.press(key) }
  expect entries(tab)[..2]
    == ["Audio + slides for Ruby and Tom · 60 MB", "Complete Mon 1 Feb · due Thu 4 Feb"]
  expect tab.is_focused("Change {moon}")
}
