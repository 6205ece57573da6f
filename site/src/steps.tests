// Shared steps and readings for the page's tests.
import test_tabs { BrowserTab, css, open_tab }
import ./titles { moon, tracks }

pub fn offered(tab: BrowserTab) -> List<Text> { tab.texts(css("ul.offered header h3")) }
pub fn missed(tab: BrowserTab) -> List<Text> { tab.texts(css("ul.missed h3")) }

// The text of each element that matches the selector, in one lesson's card.
pub fn card(tab: BrowserTab, id: Str, selector: Str) -> List<Text> {
  tab.texts(css("[data-lesson={id}] {selector}"))
}

pub fn add(tab: BrowserTab, title: Str) { tab.click("Add to shortlist: {title}") }
pub fn shortlisted(tab: BrowserTab) -> List<Text> { tab.texts(css(".entries b")) }
pub fn entries(tab: BrowserTab) -> List<Text> { tab.texts(css(".entries small")) }
pub fn notices(tab: BrowserTab) -> List<Text> { tab.texts(css(".notices li")) }

pub fn open_for(pupil: Str, due: Str) -> BrowserTab {
  tab = open_tab("/")
  tab.click(pupil)
  tab.click("Due {due}")
  tab
}

pub fn add_as(tab: BrowserTab, title: Str, version: Str) {
  tab.click("{title}: {version}")
  add(tab, title)
}

pub fn with_two_videos() -> BrowserTab {
  tab = open_tab("/")
  add_as(tab, moon, "Video")
  add_as(tab, tracks, "Video")
  tab
}

// The days in the family's note, each followed by its lines.
pub fn note(tab: BrowserTab) -> List<Text> {
  tab.click("Note for the family")
  found = tab.texts(css("dialog dt, dialog dd"))
  tab.click("Close")
  found
}

pub const short_box = "Short, for a text message"

pub fn expect_dialog_to_fit(tab: BrowserTab, width: F64, height: F64) {
  box = tab.bounding_box(css("dialog"))
  expect box.x >= 0.0 and box.x + box.width <= width
  expect box.y >= 0.0 and box.y + box.height <= height
  expect not tab.overflows_horizontally(css("dialog"))
    and not tab.overflows_horizontally(css("html"))
}
