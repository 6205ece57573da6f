// What the cards say once something is on the shortlist, and what they warn of before that.
import test_tabs { css, open_tab }
import ../steps { add, card, entries, missed, shortlisted, undo_in_unheard_save, warnings }
import ../titles { birds, moon, storm, torch, tracks, water }

with test_tabs

test "adding a lesson does to the others just what its card warned of" {
  tab = open_tab("/")

  // This leaves 220 of the 480 MB, which is too little for the 310 and 340 MB videos.
  expect warnings(tab, "moon") == ["“{water}” would go lighter, and “{torch}” would drop out"]
  add(tab, moon)
  expect entries(tab) == ["Video for Ruby · 260 MB", "Complete Fri 5 Feb · due Mon 8 Feb"]
  expect tab.is_visible("4 more lessons can reach Ruby by Mon 8 Feb")
  expect card(tab, "water", ".squeezed")
    == ["Switched from Video to Audio, to fit around the shortlist"]
  expect card(tab, "water", ".blocked") == ["Video 310 MB, only 220 free"]
  expect missed(tab) == [torch]
  expect tab.count(css(".squeezed")) == 2
  expect card(tab, "tracks", ".complete") == ["Complete Mon 8 Feb"]
  expect warnings(tab, "tracks") == ["2 lessons would go lighter"]
  expect tab.is_focused(css("[data-lesson=moon]"))
}

test "a switch is told from the best that this household could have had" {
  tab = open_tab("/")
  tab.click("Lachie")

  // The slides take 82 of Lachie's 96 MB. The videos were never in reach.
  add(tab, tracks)
  expect card(tab, "water", ".squeezed")
    == ["Switched from Audio to Radio, to fit around the shortlist"]
  expect card(tab, "moon", ".squeezed")
    == ["Dropped out, since the shortlist leaves no room for it"]
  expect card(tab, "circuits", ".squeezed").is_empty()
}

test "the date to try and the calendar's counts allow for what's on the shortlist" {
  tab = open_tab("/")
  add(tab, moon)

  // The torch's 340 MB and the Moon's 260 take ten nights between them. Alone, it would take six.
  expect tab.texts(css(".day small"))[..10].join(" ") == "2 4 4 4 4 4 4 4 4 5"
  tab.click("Try Wed 10 Feb for {torch}")
  expect card(tab, "circuits", ".complete") == ["Complete Wed 10 Feb"]
}

test "the keyboard can find out which lessons a warning counts" {
  tab = open_tab("/")
  add(tab, moon)
  names = "{birds} · {storm}"
  expect not tab.is_visible(names)
  tab.press_in(css("[data-lesson=tracks] summary"), "enter")
  expect tab.is_visible(names)
}

test "Add is refused if another tab took the room, or the lesson, too recently to be shown" {
  (title, refusal) = each(
    (torch, "“{torch}” no longer fits on the shortlist."),
    (moon, "“{moon}” is already on the shortlist for Ruby."),
  )
  tab = open_tab("/")
  add(tab, moon)
  undo_in_unheard_save(tab, () => tab.click("Remove {moon}"))
  add(tab, title)
  expect tab.is_visible(refusal) and shortlisted(tab) == [moon]
}
