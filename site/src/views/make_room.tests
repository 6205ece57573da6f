import test_tabs { BrowserTab, css, open_tab }
import ../steps {
  add_as, another_tab_saved, card, choose_way, entries, entry_versions, expect_dialog_to_fit,
  is_note_out_of_date, make_room, missed, open_for, open_ways, pick, send_note, shortlisted,
  toggle_name, undo_in_unheard_save, way_lines, with_two_videos,
}
import ../titles { birds, moon, storm, torch, tracks, water }

with test_tabs

fn buttons(tab: BrowserTab) -> Int { tab.count(css("button", text: "Make room")) }

test "the torch fits if the Moon goes lighter, and nothing changes until that's chosen" {
  tab = open_tab("/")
  add_as(tab, moon, "Video")
  expect open_ways(tab, torch) == [
    "{moon} for Ruby goes from Video to Audio + slides. Complete Mon 1 Feb.",
    "{torch} for Ruby comes as Video. Complete Sun 7 Feb.",
  ]
  tab.click("Close")
  expect entries(tab) == ["Video for Ruby · 260 MB", "Complete Fri 5 Feb · due Mon 8 Feb"]
  expect tab.is_focused("Make room for {torch}")

  make_room(tab, torch, moon)
  expect shortlisted(tab) == [moon, torch]
  expect entries(tab) == [
    "Audio + slides for Ruby · 60 MB",
    "Complete Mon 1 Feb · due Mon 8 Feb",
    "Video for Ruby · 340 MB",
    "Complete Sun 7 Feb · due Mon 8 Feb",
  ]
  expect tab.is_focused(css("[data-lesson=circuits]"))
  expect tab.is_visible("80 MB free by 8 Feb")
  tab.click("For the whole class")
  expect tab.has_text(css("[data-cell=gidgee-circuits]"), "Sun 7 Feb")
}

test "a way that only moves a broadcast comes first, and leaves the other lessons alone" {
  tab = open_for("Ruby", "Thu 4 Feb")
  add_as(tab, tracks, "Video")
  tab.click("Due Fri 5 Feb")
  add_as(tab, storm, "Radio + slides")
  tab.click("Due Thu 4 Feb")
  expect open_ways(tab, birds) == [
    "{storm} for Ruby stays Radio + slides, and moves from Tue 2 Feb at 9:15 am to Fri 5 Feb at 2:00 pm. Complete Fri 5 Feb.",
    "{birds} for Ruby comes as Audio. Complete Thu 4 Feb.",
    "{tracks} for Ruby goes from Video to Audio + slides. Complete Tue 2 Feb.",
    "{birds} for Ruby comes as Audio. Complete Wed 3 Feb.",
  ]
  choose_way(tab, storm)
  tab.reload()
  expect shortlisted(tab) == [tracks, birds, storm]
  expect entry_versions(tab)[0] == "Video for Ruby · 190 MB"
  expect entries(tab).last() == "Complete Fri 5 Feb · due Fri 5 Feb"
}

test "a broadcast moves to its repeat, or goes richer, to free the radio" {
  tab = open_for("Sami", "Fri 5 Feb")
  tab.click("Everything")
  add_as(tab, "Bush ballads aloud", "Radio")
  expect open_ways(tab, "The night the creek rose") == [
    "Bush ballads aloud for Sami stays Radio, and moves from Mon 1 Feb at 2:00 pm to Thu 4 Feb at 9:00 am. Complete Thu 4 Feb.",
    "The night the creek rose for Sami comes as Radio. Heard on Mon 1 Feb at 2:15 pm and Wed 3 Feb at 2:00 pm and Fri 5 Feb at 2:00 pm, complete Fri 5 Feb.",
  ]
  tab.click("Close")

  tab.click("Ruby")
  add_as(tab, "The cameleers", "Radio")
  expect open_ways(tab, "Spelling bee of the air") == [
    "The cameleers for Ruby goes from Radio to Audio. Complete Mon 1 Feb.",
    "Spelling bee of the air for Ruby comes as Radio. Heard on Thu 4 Feb at 9:15 am, complete Thu 4 Feb.",
  ]
}

test "a lesson that has switched gets the version that it switched from" {
  tab = with_two_videos()
  expect card(tab, "birds", ".squeezed")
    == ["Switched from Audio to Radio, to fit around the shortlist"]
  tab.click("Make room for {birds}")
  expect tab.texts(css(".ways b")) == [moon, birds, tracks, birds]
  tab.click("Close")

  expect open_ways(tab, storm) == [
    "{moon} for Ruby goes from Video to Audio + slides. Complete Fri 5 Feb.",
    "{storm} for Ruby comes as Video. Complete Sun 7 Feb.",
  ]
  choose_way(tab, moon)
  expect shortlisted(tab) == [tracks, moon, storm]
}

test "on a fresh page no card has the button, even one that can't arrive in time" {
  tab = open_for("Ruby", "Thu 4 Feb")
  expect missed(tab) == [torch] and buttons(tab) == 0
  add_as(tab, tracks, "Video")
  expect buttons(tab) > 0 and card(tab, "circuits", "button") == ["Try Tue 9 Feb"]
}

test "there's no button if it would take two changes, until one of them is made by hand" {
  tab = with_two_videos()
  expect missed(tab) == [torch] and not tab.is_visible("Make room for {torch}")
  tab.click("Change {tracks}")
  tab.click("{tracks}: Audio + slides")
  tab.click("Save")
  expect entries(tab).last() == "Complete Sat 6 Feb · due Mon 8 Feb"

  // Audio would be enough, and is tried sooner, but it has no pictures.
  expect open_ways(tab, torch) == [
    "{moon} for Ruby goes from Video to Radio + print. Heard on Mon 8 Feb at 9:00 am, complete Mon 8 Feb.",
    "{torch} for Ruby comes as Video. Complete Mon 8 Feb.",
  ]
}

fn with_torch_out_of_toms_reach() -> BrowserTab {
  tab = open_for("Ruby", "Sun 28 Feb")
  add_as(tab, torch, "Video")
  pick(tab, "Tom", "Mon 8 Feb")
  add_as(tab, water, "Video")
  tab
}

test "a listed lesson that can't reach a sibling gets the name and the date" {
  tab = with_torch_out_of_toms_reach()
  expect card(tab, "circuits", ".knock-on") == ["It can't reach Tom by Mon 8 Feb."]
  expect open_ways(tab, torch) == [
    "{water} for Tom goes from Video to Audio. Complete Mon 1 Feb.",
    "{torch} for Ruby and Tom comes as Video. Complete Sat 6 Feb.",
  ]
  choose_way(tab, water)
  expect entries(tab) == [
    "Audio for Tom · 18 MB",
    "Complete Mon 1 Feb · due Mon 8 Feb",
    "Video for Ruby and Tom · 340 MB",
    "Complete Sat 6 Feb · due Mon 8 Feb",
  ]

  tab.click("Undo")
  expect entries(tab) == [
    "Video for Tom · 310 MB",
    "Complete Sat 6 Feb · due Mon 8 Feb",
    "Video for Ruby · 340 MB",
    "Complete Thu 11 Feb · due Sun 28 Feb",
  ]
}

test "a sibling's lesson keeps its name and date, and is dated behind a more urgent one" {
  tab = open_for("Tom", "Tue 9 Feb")
  add_as(tab, moon, "Video")
  pick(tab, "Ruby", "Mon 8 Feb")
  expect open_ways(tab, torch) == [
    "{moon} for Tom goes from Video to Audio + slides. Complete Sun 7 Feb.",
    "{torch} for Ruby comes as Video. Complete Sat 6 Feb.",
  ]
  choose_way(tab, moon)
  expect entries(tab)[2..]
    == ["Audio + slides for Tom · 60 MB", "Complete Sun 7 Feb · due Tue 9 Feb"]
}

test "a lesson that has lost the version that was picked gets that back" {
  tab = open_for("Ruby", "Wed 3 Feb")
  tab.click("{water}: Radio")
  add_as(tab, storm, "Radio + slides")
  expect open_ways(tab, water) == [
    "{storm} for Ruby goes from Radio + slides to Video. Complete Wed 3 Feb.",
    "{water} for Ruby comes as Radio. Heard on Tue 2 Feb at 9:00 am, complete Tue 2 Feb.",
  ]
}

test "an open list follows what another tab saves" {
  (first, second) = (open_tab("/"), open_tab("/"))
  add_as(first, moon, "Video")
  first.click("Make room for {torch}")
  add_as(second, tracks, "Audio + slides")
  expect way_lines(first)[0].starts_with("{moon} for Ruby goes from Video to Radio + print.")

  second.click("Change {tracks}")
  second.click("{tracks}: Video")
  second.click("Save")
  expect way_lines(first).is_empty()
  expect first.has_text(css("dialog"), "no single change would make room now")

  second.click("Remove {moon}")
  second.click("Remove {tracks}")
  expect first.has_text(css("dialog"), "there's no room to make now")
}

test "a way is refused if another tab saved too recently for the list to have shown it" {
  tab = open_tab("/")
  add_as(tab, moon, "Video")
  add_as(tab, birds, "Audio")
  undo_in_unheard_save(tab, () => {
    tab.click("Change {birds}")
    tab.click("{birds}: Radio")
    tab.click("Save")
    expect open_ways(tab, torch)[0].ends_with("Complete Mon 1 Feb.")
  })

  choose_way(tab, moon)
  expect tab.is_visible(another_tab_saved)
  expect entry_versions(tab) == ["Video for Ruby · 260 MB", "Audio for Ruby · 32 MB"]
  expect way_lines(tab)[0].ends_with("Complete Tue 2 Feb.")
  choose_way(tab, moon)
  expect shortlisted(tab) == [birds, moon, torch]
}

fn with_room_made() -> BrowserTab {
  tab = open_tab("/")
  add_as(tab, moon, "Video")
  make_room(tab, torch, moon)
  tab
}

test "Undo gives back the list and the note that were sent, until a lesson gains a name" {
  tab = open_tab("/")
  add_as(tab, moon, "Video")
  send_note(tab, "Copy")
  make_room(tab, torch, moon)
  expect is_note_out_of_date(tab)
  tab.click("Undo")
  expect entries(tab) == ["Video for Ruby · 260 MB", "Complete Fri 5 Feb · due Mon 8 Feb"]
  expect not is_note_out_of_date(tab)

  make_room(tab, torch, moon)
  tab.click("Tom")
  tab.click(css("[data-lesson=circuits] button", text: "Needed for Tom by Mon 8 Feb"))
  tab.click("Undo")
  expect tab.is_visible("That can't be undone, because “{torch}” has been changed since.")
  expect entry_versions(tab)
    == ["Audio + slides for Ruby · 60 MB", "Video for Ruby and Tom · 340 MB"]
}

test "Undo works again once a lesson has been changed back" {
  tab = with_room_made()
  for names in ["Ruby and Tom", "Ruby"] {
    tab.click("Change {torch}")
    toggle_name(tab, "Tom")
    tab.click("Save")
    expect entry_versions(tab)[1] == "Video for {names} · 340 MB"
  }

  tab.click("Undo")
  expect shortlisted(tab) == [moon]
  expect entries(tab) == ["Video for Ruby · 260 MB", "Complete Fri 5 Feb · due Mon 8 Feb"]
}

test "Undo goes to its own station, and keeps what another tab has added" {
  (first, second) = (with_room_made(), open_tab("/"))
  add_as(second, birds, "Audio")
  first.click("Mei")
  first.click("Undo")
  expect shortlisted(first).is_empty()
  expect entry_versions(second) == ["Video for Ruby · 260 MB", "Audio for Ruby · 32 MB"]
}

test "Undo is refused once either lesson has come off" {
  (first, second) = (with_room_made(), open_tab("/"))
  (gone, left) = each((moon, torch), (torch, moon))
  second.click("Remove {gone}")
  first.click("Undo")
  expect first.is_visible("That can't be undone, because “{gone}” has come off the shortlist.")
  expect shortlisted(first) == [left]
}

test "Undo is refused once the old booking no longer fits" {
  tab = with_two_videos()
  make_room(tab, birds, moon)
  add_as(tab, storm, "Video")
  before = entries(tab)
  tab.click("Undo")
  expect tab.is_visible("That can't be undone, because “{moon}” no longer fits as it was.")
  expect entries(tab) == before
}

test "the keyboard can close the list, choose a way and undo it, on a phone's screen" {
  tab = with_two_videos()
  tab.resize(360, 640)
  tab.press_in("Make room for {birds}", "enter")
  expect_dialog_to_fit(tab, 360.0, 640.0)
  for key in ["enter", "escape"] { tab.press(key) }
  expect shortlisted(tab) == [moon, tracks] and tab.is_focused("Make room for {birds}")

  for key in ["enter", "tab", "tab", "enter"] { tab.press(key) }
  expect entries(tab)[2] == "Audio + slides for Ruby · 82 MB"
  expect tab.is_focused(css("[data-lesson=birds]"))
  for key in ["F8", "enter"] { tab.press(key) }
  expect entry_versions(tab) == ["Video for Ruby · 260 MB", "Video for Ruby · 190 MB"]
}
