import test_tabs { css, open_tab, wait }
import ./steps { add, card, missed, offered }
import ./titles { birds, moon, storm, torch, tracks, water }

with test_tabs

test "each version shows when it would arrive, or what stops it" {
  tab = open_tab("/")
  expect tab.is_visible("6 lessons can reach Ruby by Mon 8 Feb")

  // Ruby has 60 MB a night, so 260 MB takes five nights, and her plane comes on Thursdays.
  expect card(tab, "moon", ".version") == [
    "Video 260 MB · 5 Feb",
    "Audio + slides 60 MB · 1 Feb",
    "Audio No pictures",
    "Radio + print 20 min · 8 Feb",
  ]
  expect card(tab, "moon", ".complete") == ["Complete Fri 5 Feb"]
  expect card(tab, "moon", ".extra") == ["Moon diary (optional) Thu 11 Feb"]
}

test "picking another version shows its parts" {
  tab = open_tab("/")
  tab.click("{moon}: Radio + print")
  expect card(tab, "moon", ".part")
    == ["Broadcast 9:00 am, 20 min Mon 8 Feb", "Moon cards by plane Thu 4 Feb"]
  expect card(tab, "moon", ".complete") == ["Complete Mon 8 Feb"]
  expect tab.attribute(css("[data-lesson=moon] .part.by-mail .track"), "style") == "--day: 4;"

  // Once the cards would be late, the pick gives way to a version that isn't.
  tab.click("Due Wed 3 Feb")
  expect tab.is_checked("{moon}: Audio + slides")
  expect card(tab, "moon", ".complete") == ["Complete Mon 1 Feb"]
}

test "a version that's picked for one pupil isn't picked for the next" {
  tab = open_tab("/")
  tab.click("{birds}: Radio")
  tab.click("Ruby")
  expect tab.is_checked("{birds}: Radio")
  tab.click("Tom")
  expect tab.is_checked("{birds}: Audio")
}

test "the due date is drawn in the same place on a card and on the chart" {
  tab = open_tab("/")
  tab.click("Due Wed 17 Feb")
  expect tab.attribute(css("[data-lesson=moon] .journey"), "style") == "--due: 17;"
  expect tab.attribute(css(".chart"), "style") == "--due: 17;"
}

test "a pupil with only a radio is offered nothing that needs pictures" {
  tab = open_tab("/")
  tab.click("Sami")
  expect offered(tab) == [water, birds]
  expect card(tab, "storms", ".version")
    == ["Video No satellite", "Radio + slides No satellite", "Radio No pictures"]
  expect card(tab, "storms", ".never") == ["Not this month"]
}

test "a lesson that's too late suggests the first due date that works" {
  tab = open_tab("/")
  tab.click("Jarrah")
  expect missed(tab) == [tracks, torch, storm]
  expect card(tab, "tracks", ".version").last() == "Printed pack Lands Wed 10 Feb"
  tab.click("Try Wed 10 Feb for {tracks}")
  expect tab.is_visible("5 lessons can reach Jarrah by Wed 10 Feb")
  expect tab.is_checked("Due Wed 10 Feb")
}

test "the calendar counts the lessons that could arrive by each day" {
  tab = open_tab("/")
  tab.click("Jarrah")
  expect tab.texts(css(".day small"))[..11].join(" ") == "0 1 1 1 2 2 2 3 3 5 5"
}

test "the topic and the search narrow the lessons" {
  tab = open_tab("/")
  tab.click("Everything")
  expect offered(tab).size + missed(tab).size == 24
  tab.type("Search lessons", "torch")
  expect offered(tab) == [moon, torch]
  tab.click("Maths")
  expect tab.is_visible("No lessons here match “torch”.")
  tab.click("Clear the search")
  expect offered(tab).size == 6 and tab.value("Search lessons") == ""
}

test "the page fits a phone, where a button leads down to the shortlist" {
  tab = open_tab("/")
  tab.resize(360, 740)
  add(tab, moon)
  expect not tab.overflows_horizontally(css("html"))
  tab.click("Shortlist (1) 220 MB free")
  wait(2s)
  expect tab.bounding_box(css("#shortlist")).y < 400.0
  tab.click("For the whole class")
  expect not tab.overflows_horizontally(css("html"))
}

test "random use never breaks the page" {
  set_time_limit(120s)
  open_tab("/").run_random_steps(80)
}

test "a title is found when it's pasted with its quote marks, or with a non-breaking space" {
  tab = open_tab("/")
  tab.click("Everything")
  for pasted in ["“Birds by ear”", `"Birds by ear"`, "'Birds by ear'", "Birds\u{a0}ear"] {
    tab.type("Search lessons", pasted)
    expect offered(tab) + missed(tab) == [birds]
  }

  for pasted in ["night's traffic", "night’s traffic"] {
    tab.type("Search lessons", pasted)
    expect offered(tab) + missed(tab) == [tracks]
  }

  tab.type("Search lessons", `“” ' "`)
  expect offered(tab).size + missed(tab).size == 24
}
