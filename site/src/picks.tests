// The teacher can pick a version in place of the richest that fits, and going back forgets that.
import test_tabs { BrowserTab, css, open_tab }
import ./school/library
import ./steps { add, add_as, card, entry_versions, offered, open_for, open_ways }
import ./titles { moon, storm, torch, water }

with test_tabs

test "the version that's picked is the one that's added" {
  tab = open_tab("/")
  tab.click("{moon}: Radio + print")
  expect card(tab, "moon", ".knock-on") == ["Leaves the others here as they are"]
  add(tab, moon)
  expect entry_versions(tab) == ["Radio + print for Ruby · 20 min"]

  // The Moon is heard on Mon 8 Feb, and the tables hold the Monday before it.
  tab.click("Maths")
  add_as(tab, "Times tables muster", "Radio")
  tab.click("Science")
  expect card(tab, "birds", ".blocked") == ["Radio Clashes with “Times tables muster”"]
}

test "a card warns when it would take away the version that was picked for another lesson" {
  tab = open_tab("/")
  tab.click("Due Wed 3 Feb")
  tab.click("{water}: Radio")
  tab.click("{storm}: Radio + slides")
  expect card(tab, "storms", ".knock-on") == ["“{water}” would lose the version that you picked"]
  add(tab, storm)
  expect tab.is_checked("{water}: Audio")
  expect card(tab, "water", ".squeezed")
    == ["Switched from Radio to Audio, to fit around the shortlist"]
}

test "a lesson isn't said to switch while the version that was picked still fits" {
  tab = open_tab("/")
  tab.click("{water}: Radio")
  expect card(tab, "moon", ".knock-on") == ["“{torch}” would drop out"]
  add(tab, moon)
  expect tab.is_checked("{water}: Radio")
  expect card(tab, "water", ".squeezed").is_empty()
}

fn with_water_switched_and(versions: [Str]) -> BrowserTab {
  tab = open_tab("/")
  add(tab, moon)
  for version in versions { tab.click("{water}: {version}") }
  tab
}

test "a card that has switched has Make room again, after a look at another version" {
  tab = with_water_switched_and(["Radio", "Audio"])
  expect card(tab, "water", ".squeezed")
    == ["Switched from Video to Audio, to fit around the shortlist"]
  expect open_ways(tab, water) == [
    "{moon} for Ruby goes from Video to Audio + slides. Complete Mon 1 Feb.",
    "{water} for Ruby comes as Video. Complete Sun 7 Feb.",
  ]
}

test "once there's room, a card goes back to Video, unless it was left on a lighter pick" {
  tab = with_water_switched_and(["Radio"])
  (last_click, selected) = each(("Audio", "Video"), ("Radio", "Radio"))
  tab.click("{water}: {last_click}")
  tab.click("Remove {moon}")
  expect tab.is_checked("{water}: {selected}")
}

// Clicks every version that can be picked, on every card, ending with the richest.
fn look_at_every_version(tab: BrowserTab) {
  for lesson in library.lessons {
    for version in card(tab, lesson.id, "label.version b").reversed() {
      tab.click("{lesson.title}: {version}")
    }
  }
}

test "a tab that has looked at every version and gone back acts like one that never looked" {
  set_time_limit(120s)
  (pupil, topic) = each(("Ruby", "Science"), ("Isla", "English"), ("Tom", "Maths"))
  (looked, untouched) = (open_for(pupil, "Mon 8 Feb"), open_for(pupil, "Mon 8 Feb"))
  for tab in [looked, untouched] { tab.click(topic) }
  added = offered(looked)[0]
  add(looked, added)

  // The richest that fits changes with the date, and with what's on the shortlist.
  for step in ["Due Thu 4 Feb", "Due Sun 28 Feb", "Due Fri 5 Feb", "Remove {added}"] {
    look_at_every_version(looked)
    expect looked.texts(css(".lesson")) == untouched.texts(css(".lesson"))
    looked.click(step)
    if step.starts_with("Due") { untouched.click(step) }
    expect looked.texts(css(".lesson")) == untouched.texts(css(".lesson"))
  }
}
