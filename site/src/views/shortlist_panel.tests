// The shortlist's order, and Remove with its Undo.
import test_tabs { css, open_tab, wait }
import ../steps { add, card, entry_dates, entry_versions, offered, shortlisted }
import ../titles { birds, moon, storm, torch, tracks }

with test_tabs

test "an urgent lesson goes first, and each keeps its own due date" {
  tab = open_tab("/")
  add(tab, moon)
  tab.click("Due Wed 3 Feb")
  add(tab, storm)
  expect shortlisted(tab) == [storm, moon]
  expect entry_dates(tab)
    == ["Complete Wed 3 Feb · due Wed 3 Feb", "Complete Sun 7 Feb · due Mon 8 Feb"]
}

test "a double click adds one lesson, and removes one" {
  tab = open_tab("/")
  tab.double_click("Add to shortlist: {moon}")
  expect shortlisted(tab) == [moon]
  add(tab, birds)
  tab.double_click("Remove {moon}")
  expect shortlisted(tab) == [birds]
}

test "removing a lesson gives its room back, and Undo returns it to its own station" {
  tab = open_tab("/")
  add(tab, moon)
  tab.click("Remove {moon}")
  expect offered(tab).size == 6 and tab.count(css(".squeezed")) == 0
  tab.click("Mei")
  tab.click("Undo")
  expect shortlisted(tab).is_empty()
  tab.click("Ruby")
  expect shortlisted(tab) == [moon]
}

test "Undo is refused once the room has gone to something else" {
  tab = open_tab("/")
  add(tab, moon)
  tab.click("Remove {moon}")
  add(tab, torch)
  tab.click("Undo")
  expect tab.is_visible("“{moon}” no longer fits on the shortlist.")
  expect shortlisted(tab) == [torch]
}

test "Undo in one tab doesn't erase what another has added, or take the room that it's used" {
  (first, second) = (open_tab("/"), open_tab("/"))
  first.click("Tom")
  add(first, moon)
  first.click("Remove {moon}")
  add(second, birds)
  first.click("Undo")
  expect entry_versions(second) == ["Video for Tom · 260 MB", "Audio for Ruby · 32 MB"]

  wait(1s)
  first.click("Remove {moon}")
  add(second, torch)
  first.click("Undo")
  expect first.is_visible("“{moon}” no longer fits on the shortlist.")
  expect shortlisted(first) == [birds, torch]
}

test "Undo gives every lesson the dates that it had" {
  tab = open_tab("/")
  add(tab, moon)
  add(tab, tracks)
  tab.click("Remove {moon}")
  tab.click("Undo")
  tab.reload()
  expect card(tab, "moon", "p") == ["On the shortlist for Ruby, complete Fri 5 Feb"]
  expect card(tab, "tracks", "p") == ["On the shortlist for Ruby, complete Mon 8 Feb"]
}

test "two removals that are undone in the order that they were made change places" {
  tab = open_tab("/")
  for title in [moon, tracks] { add(tab, title) }

  // Each button takes the last one's place, so a quick press would count as a double click.
  for title in [moon, tracks] {
    tab.click("Remove {title}")
    wait(1s)
  }

  // The oldest toast is the last.
  for title in [moon, tracks] {
    expect tab.has_text(css(".toast:last-of-type"), "Removed “{title}”.")
    tab.click(css(".toast:last-of-type button", text: "Undo"))
    wait(1s)
  }

  expect shortlisted(tab) == [tracks, moon]
  expect entry_dates(tab)
    == ["Complete Thu 4 Feb · due Mon 8 Feb", "Complete Mon 8 Feb · due Mon 8 Feb"]
}

test "Undo says so if the lesson has already been added again" {
  tab = open_tab("/")
  add(tab, moon)
  tab.click("Remove {moon}")
  add(tab, moon)
  tab.click("Undo")
  expect tab.is_visible("“{moon}” is already on the shortlist for Ruby.")
  expect shortlisted(tab) == [moon]
}
