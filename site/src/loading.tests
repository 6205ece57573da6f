// Opening the page on what was saved, even if that's damaged or no longer keeps the rules.
import test_tabs { BrowserTab, open_tab }
import ./steps { add, card, entry_versions, note, notices, shortlisted }
import ./titles { birds, moon, water }

with test_tabs

fn open_with(saved: Str) -> BrowserTab {
  tab = open_tab("/")
  tab.store(:local, "station-lessons", saved)
  tab.reload()
  tab
}

// Jarrah's Moon is heard on Mon 1 Feb, and its cards land on Wed 3 Feb.
fn early_moon(due: Int) -> Text {
  `{"households":{"mulga":{"connection":{"nightly_megabytes":0,"listening_minutes":60,`
    + `"mail_day":"wednesday","airstrip_opens":1},"entries":[{"lesson":"moon","version":3,`
    + `"pupil":"Jarrah","due":`
    + "{due}"
    + `,"sessions":[{"day":1,"start":540,"minutes":20}]}]}}}`
}

const moon_moved = "“{moon}” for Jarrah has moved, and is now heard on Mon 8 Feb at 9:00 am."

test "a saved broadcast that's before its pictures moves, and the first screen says so" {
  tab = open_with(early_moon(8))
  expect notices(tab) == [moon_moved]
  tab.click("Jarrah")
  expect shortlisted(tab) == [moon]
  expect card(tab, "moon", "p") == ["On the shortlist for Jarrah, complete Mon 8 Feb"]
  expect note(tab)[2..4]
    == ["Mon 8 Feb", "Radio at 9:00 am, 20 min: “{moon}” for Jarrah (Broadcast)"]
}

test "a saved lesson with no airing left comes off, and the first screen says so" {
  tab = open_with(early_moon(5))
  expect notices(tab)
    == ["“{moon}” for Jarrah can't arrive by Fri 5 Feb, and has come off the shortlist."]
  tab.click("Jarrah")
  expect shortlisted(tab).is_empty()
}

test "a notice outlasts a reload and other changes, until it's dismissed in any tab" {
  (first, second) = (open_with(early_moon(8)), open_tab("/"))
  second.click("Jarrah")
  add(second, birds)
  first.reload()
  expect notices(first) == [moon_moved] and notices(second) == [moon_moved]
  first.click("Dismiss the notice for Mulga Bore")
  expect notices(first).is_empty() and notices(second).is_empty()
  expect shortlisted(second) == [moon, birds]
}

test "a notice that's dismissed at once doesn't come back" {
  tab = open_with(early_moon(8))
  tab.click("Dismiss the notice for Mulga Bore")
  tab.reload()
  tab.click("Jarrah")
  expect notices(tab).is_empty() and shortlisted(tab) == [moon]
}

const lost = "The saved shortlists couldn't be read, so they've all been started again."

test "the page says when nothing that was saved can be read" {
  expect not open_tab("/").is_visible(lost)
  expect open_with("not a shortlist").is_visible(lost)
}

test "what an earlier build saved outlasts a change at another station" {
  tab = open_with(early_moon(8))
  add(tab, birds)
  tab.reload()
  expect shortlisted(tab) == [birds]
  tab.click("Jarrah")
  expect shortlisted(tab) == [moon] and notices(tab) == [moon_moved]
}

test "the copy that earlier builds read is up to date, and stands in if the other is damaged" {
  tab = open_tab("/")
  add(tab, moon)
  add(tab, birds)
  expect tab.stored(:local, "station-lessons") == tab.stored(:unsent, "station-lessons")
  tab.store(:unsent, "station-lessons", "not a shortlist")
  tab.reload()
  expect shortlisted(tab) == [moon, birds] and not tab.is_visible(lost)

  tab.store(:local, "station-lessons", "nor is this")
  tab.reload()
  expect shortlisted(tab).is_empty() and tab.is_visible(lost)
}

test "the page says when the device is full, and saves everything once there's room" {
  tab = open_tab("/")
  tab.set_storage_full(true)
  add(tab, moon)
  expect tab.is_visible("Your changes couldn't be saved on this device.")
  tab.set_storage_full(false)
  add(tab, birds)
  tab.reload()
  expect shortlisted(tab) == [moon, birds]
}

test "two tabs spend one allowance, and the shortlist outlasts a reload" {
  (first, second) = (open_tab("/"), open_tab("/"))
  add(first, moon)
  add(second, water)
  first.reload()
  expect entry_versions(first) == ["Video for Ruby · 260 MB", "Audio for Ruby · 18 MB"]
}

test "the page still works when what's saved can't be read" {
  tab = open_tab("/")
  tab.store(:local, "station-lessons", "not a shortlist")
  tab.reload()
  add(tab, moon)
  expect shortlisted(tab) == [moon]
}
