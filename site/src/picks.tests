// Going back to the richest version that fits forgets the teacher's pick.
import test_tabs { BrowserTab, css, open_tab }
import ./school/library
import ./steps { add, card, offered, open_for, open_ways }
import ./titles { moon, water }

with test_tabs

fn with_water_switched_and(versions: [Str]) -> BrowserTab {
  tab = open_tab("/")
  add(tab, moon)
  for version in versions { tab.click("{water}: {version}") }
  tab
}

test "a card that has switched has Make room again, after a look at another version" {
  tab = with_water_switched_and(["Radio", "Audio"])
  expect card(tab, "water", ".squeezed")
    == ["Switched from Video to Audio, to fit around the shortlist"]
  expect open_ways(tab, water) == [
    "{moon} for Ruby goes from Video to Audio + slides. Complete Mon 1 Feb.",
    "{water} for Ruby comes as Video. Complete Sun 7 Feb.",
  ]
}

test "once there's room, a card goes back to Video, unless it was left on a lighter pick" {
  tab = with_water_switched_and(["Radio"])
  (last_click, selected) = each(("Audio", "Video"), ("Radio", "Radio"))
  tab.click("{water}: {last_click}")
  tab.click("Remove {moon}")
  expect tab.is_checked("{water}: {selected}")
}

// Clicks every version that can be picked, on every card, ending with the richest.
fn look_at_every_version(tab: BrowserTab) {
  for lesson in library.lessons {
    for version in card(tab, lesson.id, "label.version b").reversed() {
      tab.click("{lesson.title}: {version}")
    }
  }
}

test "a tab that has looked at every version and gone back acts like one that never looked" {
  set_time_limit(120s)
  (pupil, topic) = each(("Ruby", "Science"), ("Isla", "English"), ("Tom", "Maths"))
  (looked, untouched) = (open_for(pupil, "Mon 8 Feb"), open_for(pupil, "Mon 8 Feb"))
  for tab in [looked, untouched] { tab.click(topic) }
  added = offered(looked)[0]
  add(looked, added)

  // The richest that fits changes with the date, and with what's on the shortlist.
  for step in ["Due Thu 4 Feb", "Due Sun 28 Feb", "Due Fri 5 Feb", "Remove {added}"] {
    look_at_every_version(looked)
    expect looked.texts(css(".lesson")) == untouched.texts(css(".lesson"))
    looked.click(step)
    if step.starts_with("Due") { untouched.click(step) }
    expect looked.texts(css(".lesson")) == untouched.texts(css(".lesson"))
  }
}
