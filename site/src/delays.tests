// Add and Make room say beforehand which listed lessons would be complete later.
import random
import test_tabs { BrowserTab, css, open_tab }
import ./rules/calendar { Day, date_text }
import ./school/library
import ./steps {
  add, another_tab_saved, choose_way, entry_dates, offered, open_for, open_ways, shortlisted,
  undo_in_unheard_save, warnings, way_lines,
}
import ./titles { birds, moon, storm, torch, tracks, water }

with test_tabs

const leaves_them = "Leaves the others here as they are"

fn with_moon_due_last() -> BrowserTab {
  tab = open_for("Ruby", "Sun 28 Feb")
  add(tab, moon)
  tab
}

test "a card that would delay a listed lesson doesn't say that it leaves the others as they are" {
  tab = with_moon_due_last()
  tab.click("Due Sat 20 Feb")
  expect warnings(tab, "water") == ["“{moon}” would be complete Wed 10 Feb, not Fri 5 Feb."]
}

test "a delay is told for a sibling's lesson outside the search, beside the other warnings" {
  tab = with_moon_due_last()
  for step in ["Tom", "Maths", "Due Mon 8 Feb"] { tab.click(step) }
  expect tab.is_checked("Fractions of a damper: Video")
  expect warnings(tab, "fractions")
    == ["2 lessons would go lighter", "“{moon}” would be complete Mon 8 Feb, not Fri 5 Feb."]

  // The Moon would start later, but 32 and 260 MB still take five nights.
  tab.click("Science")
  expect tab.is_checked("{birds}: Audio") and warnings(tab, "birds") == [leaves_them]
}

test "several delays are counted, and open to show each one in the shortlist's order" {
  tab = with_moon_due_last()
  add(tab, tracks)
  expect warnings(tab, "water") == [leaves_them]
  tab.click("Due Sat 20 Feb")
  expect warnings(tab, "water") == ["2 listed lessons would be complete later"]
  tab.press_in(css("[data-lesson=water] summary"), "enter")
  expect warnings(tab, "water")[1..] == [
    "“{moon}” would be complete Wed 10 Feb, not Fri 5 Feb.",
    "“{tracks}” would be complete Sat 13 Feb, not Mon 8 Feb.",
  ]

  add(tab, water)
  expect shortlisted(tab) == [water, moon, tracks]
  expect entry_dates(tab)[1..]
    == ["Complete Wed 10 Feb · due Sun 28 Feb", "Complete Sat 13 Feb · due Sun 28 Feb"]
}

test "a way to make room tells of a delay to a lesson besides its own two" {
  tab = open_tab("/")
  add(tab, moon)
  tab.click("Due Sun 28 Feb")
  add(tab, tracks)
  tab.click("Due Mon 8 Feb")
  expect open_ways(tab, torch) == [
    "{moon} for Ruby goes from Video to Audio + slides. Complete Mon 1 Feb.",
    "{torch} for Ruby comes as Video. Complete Sun 7 Feb.",
    "“{tracks}” would be complete Wed 10 Feb, not Mon 8 Feb.",
  ]
  choose_way(tab, moon)
  expect entry_dates(tab).last() == "Complete Wed 10 Feb · due Sun 28 Feb"
}

test "a way's delays are counted, and open to show each one in the shortlist's order" {
  tab = open_tab("/")
  add(tab, moon)
  tab.click("Due Sun 28 Feb")
  add(tab, tracks)
  add(tab, storm)
  tab.click("Due Mon 8 Feb")
  expect open_ways(tab, torch)[2..].is_empty() and tab.count(css(".ways > li")) == 1
  tab.click(css(".ways summary", text: "2 listed lessons would be complete later"))
  expect way_lines(tab)[2..] == [
    "“{tracks}” would be complete Wed 10 Feb, not Mon 8 Feb.",
    "“{storm}” would be complete Sat 13 Feb, not Wed 10 Feb.",
  ]
}

test "Add is refused if it would delay a lesson that another tab saved too recently to be shown" {
  tab = with_moon_due_last()
  undo_in_unheard_save(tab, () => {
    tab.click("Remove {moon}")
    tab.click("Due Sat 20 Feb")
    expect warnings(tab, "water") == [leaves_them]
  })

  add(tab, water)
  expect tab.is_visible(another_tab_saved)
  expect shortlisted(tab) == [moon]
  expect warnings(tab, "water") == ["“{moon}” would be complete Wed 10 Feb, not Fri 5 Feb."]
  add(tab, water)
  expect shortlisted(tab) == [water, moon]
}

// Each listed lesson's title, with the day that the shortlist says it's complete.
fn completions(tab: BrowserTab) -> Map<Text, Day> {
  (titles, dates) = (shortlisted(tab), entry_dates(tab))
  var found = Map<Text, Day>()
  for i, title in titles {
    number = dates[i].split_text(" ").list()[2]
    found[title] = number.to_int() else panic("it has no date")
  }

  found
}

// The sentences about delays in one part of the page, once any count of them has been opened.
fn delays_told(tab: BrowserTab, part: Str) -> List<Text> {
  closed = css("{part} details:not([open]) summary", showing: "listed lessons")
  if tab.count(closed) > 0 { tab.click(closed) }
  tab.texts(css("{part} p")).filter(line => line.contains("would be complete"))
}

test "whatever is added or made room for, the delays that were told are the ones that happen" {
  set_time_limit(120s)

  // A run takes seconds, so there are few. The slow model tries many more, without the page.
  var rng = random.new(each(1, 2, 3, 4, 5, 6))
  tab = open_tab("/")
  for turn in 0..8 {
    // The dates get earlier, so that most lessons go ahead of those that are listed.
    tab.click("Due {date_text(16 - turn - rng.below(3))}")
    tab.click(if turn % 2 == 0 { "Science" } else { "Maths" })
    titles = offered(tab)
    if titles.is_empty() { continue }
    title = titles[rng.below(titles.size)]
    before = completions(tab)

    var told = List<Text>(), gave_way = ""
    if tab.is_visible("Make room for {title}") {
      tab.click("Make room for {title}")
      told = delays_told(tab, ".ways > :last-child")
      gave_way = tab.texts(css(".ways > :last-child b"))[0]
      choose_way(tab, gave_way)
    } else {
      lesson = library.lessons.first_where(it => it.title == title) else panic("it's unknown")
      told = delays_told(tab, "[data-lesson={lesson.id}]")
      expect told.is_empty() or not warnings(tab, lesson.id).has(leaves_them)
      add(tab, title)
    }

    var happened = List<Text>()
    for listed, now in completions(tab) {
      if listed != gave_way and before.get(listed) is some(was) and now > was {
        happened.push("“{listed}” would be complete {date_text(now)}, not {date_text(was)}.")
      }
    }

    expect shortlisted(tab).has(title) and told == happened
  }
}
