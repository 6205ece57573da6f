import test_tabs { BrowserTab, css, open_tab }
import ../steps { add, add_as }
import ../titles { moon, storm, water }

with test_tabs

fn reading(tab: BrowserTab, lane: Str, day: Int) -> Text? {
  tab.attribute(css(".lane.by-{lane} [data-day='{day}']"), "aria-label")
}

test "the chart shows each night's downloads, each day's listening and each plane's packs" {
  tab = open_tab("/")
  expect tab.texts(css(".lane .note"))[..2] == ["480 MB free by 8 Feb", "0 min booked"]
  add(tab, storm)
  add(tab, water)
  add_as(tab, moon, "Radio + print")
  tab.hover(css("h1"))

  // The videos are 150 and 310 MB, so they share the third night, and end on the eighth.
  expect tab.texts(css(".lane .note"))[..2] == ["20 MB free by 8 Feb", "20 min booked"]
  expect reading(tab, "satellite", 3) == "Wed 3 Feb: 60 of 60 MB"
  expect tab.count(css(".by-satellite [data-day='3'] i")) == 2
  expect reading(tab, "satellite", 8) == "Mon 8 Feb: 40 of 60 MB"
  expect tab.attribute(css(".by-satellite [data-day='8'] i"), "style") == "height: 66%;"
  expect reading(tab, "satellite", 9) == "Tue 9 Feb: 0 of 60 MB"
  expect reading(tab, "radio", 8) == "Mon 8 Feb: 20 of 40 min"
  expect reading(tab, "radio", 3) == "Wed 3 Feb: 0 of 40 min"
  expect [4, 11, 18].map(day => reading(tab, "mail", day) else "")
    == ["Thu 4 Feb: 1 pack", "Thu 11 Feb: 1 pack", "Thu 18 Feb: 0 packs"]
}

test "pointing at a lesson previews it, without spending anything" {
  tab = open_tab("/")
  tab.hover(css("[data-lesson=storms] h3"))
  expect tab.count(css(".striped")) == 3
  expect tab.is_visible("Striped: “{storm}”, if added")
  expect tab.is_visible("480 MB free by 8 Feb")
  tab.hover(css("h1"))
  expect tab.count(css(".chart .bar i")) == 0
}

test "slides are previewed at the front of the queue, though their lesson is last on the list" {
  tab = open_tab("/")
  add(tab, moon)
  tab.click("{storm}: Radio + slides")
  expect tab.count(css(".by-satellite .striped")) == 1
  expect tab.attribute(css(".by-satellite [data-day='1'] .striped"), "style") == "height: 40%;"
  expect tab.count(css(".by-radio [data-day='2'] .striped")) == 1
}

test "the chart follows the pupil's connection" {
  tab = open_tab("/")
  tab.click("Lachie")
  expect tab.texts(css(".lane p b")) == ["12 MB a night", "30 min a day", "Fridays from 15 Feb"]
  expect tab.count(css(".chart .plane")) == 2 and reading(tab, "mail", 19) == "Fri 19 Feb: 0 packs"
  expect tab.attribute(css(".plane[data-day='19']"), "style") == "--day: 19;"
  tab.click("Sami")
  expect tab.texts(css(".lane p b")) == ["No satellite", "45 min a day", "No mail plane"]
  expect tab.count(css(".chart .bar")) == 28
}
