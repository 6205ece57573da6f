// Going back to the richest version that fits forgets the teacher's pick.
import test_tabs { BrowserTab, css, open_tab }
import ./steps { add, card }

with test_tabs

const moon = "Why the Moon changes shape"
const water = "Where bore water comes from"

fn with_water_switched_and(versions: [Str]) -> BrowserTab {
  tab = open_tab("/")
  add(tab, moon)
  for version in versions { tab.click("{water}: {version}") }
  tab
}

test "a card that has switched has Make room again, after a look at another version" {
  tab = with_water_switched_and(["Radio", "Audio"])
  expect card(tab, "water", ".squeezed")
    == ["Switched from Video to Audio, to fit around the shortlist"]
  tab.click("Make room for {water}")
  expect tab.texts(css(".ways p")) == [
    "{moon} for Ruby goes from Video to Audio + slides. Complete Mon 1 Feb.",
    "{water} for Ruby comes as Video. Complete Sun 7 Feb.",
  ]
}

test "once there's room, a card goes back to Video, unless it was left on a lighter pick" {
  tab = with_water_switched_and(["Radio"])
  (last_click, selected) = each(("Audio", "Video"), ("Radio", "Radio"))
  tab.click("{water}: {last_click}")
  tab.click("Remove {moon}")
  expect tab.is_checked("{water}: {selected}")
}
