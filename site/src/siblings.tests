// Holding a shortlisted lesson to the date on which a brother or sister needs it.
import test_tabs { BrowserTab, css }
import ./steps { add_as, card, open_for }

with test_tabs

const moon = "Why the Moon changes shape"
const water = "Where bore water comes from"

fn pick(tab: BrowserTab, pupil: Str, due: Str) {
  tab.click(pupil)
  tab.click("Due {due}")
}

fn entries(tab: BrowserTab) -> List<Text> { tab.texts(css(".entries small")) }

test "a lesson that Tom needs sooner than Ruby can't slip past his date" {
  tab = open_for("Ruby", "Sun 28 Feb")
  add_as(tab, moon, "Video")
  pick(tab, "Tom", "Mon 8 Feb")
  tab.click("Needed for Tom by Mon 8 Feb")
  held: List<Text> = ["Video for Ruby and Tom · 260 MB", "Complete Fri 5 Feb · due Mon 8 Feb"]
  expect entries(tab) == held
  expect card(tab, "moon", "p") == ["On the shortlist for Ruby and Tom, complete Fri 5 Feb"]
  expect card(tab, "moon", "button").is_empty()

  expect card(tab, "water", ".blocked") == ["Video 310 MB, only 220 free"]
  add_as(tab, water, "Audio")
  both = held + ["Audio for Tom · 18 MB", "Complete Fri 5 Feb · due Mon 8 Feb"]
  expect entries(tab) == both

  tab.reload()
  expect entries(tab) == both
  tab.click("Remove {moon}")
  tab.click("Undo")
  expect entries(tab) == both
}
