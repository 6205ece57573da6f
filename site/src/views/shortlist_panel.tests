import test_tabs { css, open_tab, wait }
import ../steps {
  add, add_as, card, entries, entry_dates, entry_versions, missed, offered, shortlisted,
}
import ../titles { birds, moon, storm, torch, tracks, water }

with test_tabs

test "adding a lesson does to the others just what its card warned of" {
  tab = open_tab("/")

  // This leaves 220 of the 480 MB, which is too little for the 310 and 340 MB videos.
  expect card(tab, "moon", ".knock-on")
    == ["“{water}” would go lighter, and “{torch}” would drop out"]
  add(tab, moon)
  expect entries(tab) == ["Video for Ruby · 260 MB", "Complete Fri 5 Feb · due Mon 8 Feb"]
  expect tab.is_visible("4 more lessons can reach Ruby by Mon 8 Feb")
  expect card(tab, "water", ".squeezed")
    == ["Switched from Video to Audio, to fit around the shortlist"]
  expect card(tab, "water", ".blocked") == ["Video 310 MB, only 220 free"]
  expect missed(tab) == [torch]
  expect tab.count(css(".squeezed")) == 2
  expect card(tab, "tracks", ".complete") == ["Complete Mon 8 Feb"]
  expect card(tab, "tracks", ".knock-on") == ["2 lessons would go lighter"]
  expect tab.is_focused(css("[data-lesson=moon]"))
}

test "the version that's picked is the one that's added" {
  tab = open_tab("/")
  tab.click("{moon}: Radio + print")
  expect card(tab, "moon", ".knock-on") == ["Leaves the others here as they are"]
  add(tab, moon)
  expect entry_versions(tab) == ["Radio + print for Ruby · 20 min"]

  // The Moon is heard on Mon 8 Feb, and the tables hold the Monday before it.
  tab.click("Maths")
  add_as(tab, "Times tables muster", "Radio")
  tab.click("Science")
  expect card(tab, "birds", ".blocked") == ["Radio Clashes with “Times tables muster”"]
}

test "brothers and sisters share an allowance, and other households don't" {
  tab = open_tab("/")
  add(tab, moon)
  tab.click("Tom")
  expect missed(tab) == [torch]
  expect card(tab, "moon", "p") == ["On the shortlist for Ruby, complete Fri 5 Feb"]
  tab.click("Due Thu 4 Feb")
  expect card(tab, "moon", "p") == ["On the shortlist for Ruby, but not complete until Fri 5 Feb"]
  tab.click("Due Mon 8 Feb")
  tab.click("Mei")
  expect shortlisted(tab).is_empty() and offered(tab).size == 6
}

test "an urgent lesson goes first, and each keeps its own due date" {
  tab = open_tab("/")
  add(tab, moon)
  tab.click("Due Wed 3 Feb")
  add(tab, storm)
  expect shortlisted(tab) == [storm, moon]
  expect entry_dates(tab)
    == ["Complete Wed 3 Feb · due Wed 3 Feb", "Complete Sun 7 Feb · due Mon 8 Feb"]
}

test "a switch is told from the best that this household could have had" {
  tab = open_tab("/")
  tab.click("Lachie")

  // The slides take 82 of Lachie's 96 MB. The videos were never in reach.
  add(tab, tracks)
  expect card(tab, "water", ".squeezed")
    == ["Switched from Audio to Radio, to fit around the shortlist"]
  expect card(tab, "moon", ".squeezed")
    == ["Dropped out, since the shortlist leaves no room for it"]
  expect card(tab, "circuits", ".squeezed").is_empty()
}

test "a double click adds one lesson, and removes one" {
  tab = open_tab("/")
  tab.double_click("Add to shortlist: {moon}")
  expect shortlisted(tab) == [moon]
  add(tab, birds)
  tab.double_click("Remove {moon}")
  expect shortlisted(tab) == [birds]
}

test "removing a lesson gives its room back, and Undo returns it to its own station" {
  tab = open_tab("/")
  add(tab, moon)
  tab.click("Remove {moon}")
  expect offered(tab).size == 6 and tab.count(css(".squeezed")) == 0
  tab.click("Mei")
  tab.click("Undo")
  expect shortlisted(tab).is_empty()
  tab.click("Ruby")
  expect shortlisted(tab) == [moon]
}

test "Undo is refused once the room has gone to something else" {
  tab = open_tab("/")
  add(tab, moon)
  tab.click("Remove {moon}")
  add(tab, torch)
  tab.click("Undo")
  expect tab.is_visible("“{moon}” no longer fits on the shortlist.")
  expect shortlisted(tab) == [torch]
}

test "the date to try and the calendar's counts allow for what's on the shortlist" {
  tab = open_tab("/")
  add(tab, moon)

  // The torch's 340 MB and the Moon's 260 take ten nights between them. Alone, it would take six.
  expect tab.texts(css(".day small"))[..10].join(" ") == "2 4 4 4 4 4 4 4 4 5"
  tab.click("Try Wed 10 Feb for {torch}")
  expect card(tab, "circuits", ".complete") == ["Complete Wed 10 Feb"]
}

test "Undo in one tab doesn't erase what another has added, or take the room that it's used" {
  (first, second) = (open_tab("/"), open_tab("/"))
  first.click("Tom")
  add(first, moon)
  first.click("Remove {moon}")
  add(second, birds)
  first.click("Undo")
  expect entry_versions(second) == ["Video for Tom · 260 MB", "Audio for Ruby · 32 MB"]

  wait(1s)
  first.click("Remove {moon}")
  add(second, torch)
  first.click("Undo")
  expect first.is_visible("“{moon}” no longer fits on the shortlist.")
  expect shortlisted(first) == [birds, torch]
}

test "two tabs spend one allowance, and the shortlist outlasts a reload" {
  (first, second) = (open_tab("/"), open_tab("/"))
  add(first, moon)
  add(second, water)
  first.reload()
  expect entry_versions(first) == ["Video for Ruby · 260 MB", "Audio for Ruby · 18 MB"]
}

test "the page still works when what's saved can't be read" {
  tab = open_tab("/")
  tab.store(:local, "station-lessons", "not a shortlist")
  tab.reload()
  add(tab, moon)
  expect shortlisted(tab) == [moon]
}

test "Undo gives every lesson the dates that it had" {
  tab = open_tab("/")
  add(tab, moon)
  add(tab, tracks)
  tab.click("Remove {moon}")
  tab.click("Undo")
  tab.reload()
  expect card(tab, "moon", "p") == ["On the shortlist for Ruby, complete Fri 5 Feb"]
  expect card(tab, "tracks", "p") == ["On the shortlist for Ruby, complete Mon 8 Feb"]
}

test "Undo says so if the lesson has already been added again" {
  tab = open_tab("/")
  add(tab, moon)
  tab.click("Remove {moon}")
  add(tab, moon)
  tab.click("Undo")
  expect tab.is_visible("“{moon}” is already on the shortlist for Ruby.")
  expect shortlisted(tab) == [moon]
}

test "a card warns when it would take away the version that was picked for another lesson" {
  tab = open_tab("/")
  tab.click("Due Wed 3 Feb")
  tab.click("{water}: Radio")
  tab.click("{storm}: Radio + slides")
  expect card(tab, "storms", ".knock-on") == ["“{water}” would lose the version that you picked"]
  add(tab, storm)
  expect tab.is_checked("{water}: Audio")
  expect card(tab, "water", ".squeezed")
    == ["Switched from Radio to Audio, to fit around the shortlist"]
}

test "a lesson isn't said to switch while the version that was picked still fits" {
  tab = open_tab("/")
  tab.click("{water}: Radio")
  expect card(tab, "moon", ".knock-on") == ["“{torch}” would drop out"]
  add(tab, moon)
  expect tab.is_checked("{water}: Radio")
  expect card(tab, "water", ".squeezed").is_empty()
}

test "the keyboard can find out which lessons a warning counts" {
  tab = open_tab("/")
  add(tab, moon)
  names = "{birds} · {storm}"
  expect not tab.is_visible(names)
  tab.press_in(css("[data-lesson=tracks] .knock-on"), "enter")
  expect tab.is_visible(names)
}
