// Shared steps and readings for the page's tests.
import test_tabs { BrowserTab, css }

pub fn offered(tab: BrowserTab) -> List<Text> { tab.texts(css("ul.offered header h3")) }
pub fn missed(tab: BrowserTab) -> List<Text> { tab.texts(css("ul.missed h3")) }

// The text of each element that matches the selector, in one lesson's card.
pub fn card(tab: BrowserTab, id: Str, selector: Str) -> List<Text> {
  tab.texts(css("[data-lesson={id}] {selector}"))
}

pub fn add(tab: BrowserTab, title: Str) { tab.click("Add to shortlist: {title}") }
pub fn shortlisted(tab: BrowserTab) -> List<Text> { tab.texts(css(".entries b")) }
