import test_tabs { BrowserTab, css, open_tab }
import ../school/library
import ../steps { add }
import ../titles { moon }

with test_tabs

fn row(tab: BrowserTab, lesson_id: Str) -> List<Text> {
  tab.texts(css("[data-cell$='-{lesson_id}']"))
}

test "the class's table has each station's best version, with the widest reach first" {
  tab = open_tab("/")
  tab.click("For the whole class")
  expect tab.is_visible("2 of 6 lessons can reach the whole class by Mon 8 Feb")
  expect tab.texts(css(".reached")) == ["5 of 5", "5 of 5", "4 of 5", "3 of 5", "3 of 5", "2 of 5"]
  expect row(tab, "moon") == [
    "Video Tue 2 Feb",
    "Video Fri 5 Feb",
    "Radio + print Mon 8 Feb",
    "Audio + slides Fri 5 Feb",
    "Can't arrive",
  ]
  tab.click(css("[data-cell=mulga-moon]"))
  expect tab.is_visible("3 lessons can reach Jarrah by Mon 8 Feb")
}

test "a shortlisted lesson only counts if it's complete by the date that's asked about" {
  tab = open_tab("/")
  add(tab, moon)
  tab.click("For the whole class")
  tab.type("Search lessons", "moon")
  tab.click("Due Fri 5 Feb")
  expect row(tab, "moon")[1] == "Video Fri 5 Feb Shortlisted"
  expect tab.texts(css(".reached")) == ["3 of 5"]
  tab.click("Due Thu 4 Feb")
  expect row(tab, "moon")[1] == "Video Fri 5 Feb Shortlisted, later"
  expect tab.texts(css(".reached")) == ["1 of 5"]
}

// The table has no buttons for paging, so this fails if the library outgrows one page.
test "every lesson has a row" {
  tab = open_tab("/")
  tab.click("For the whole class")
  tab.click("Everything")
  expect tab.count(css(".reached")) == library.lessons.size
}
