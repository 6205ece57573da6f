// The control that Tab reaches can be seen. test/focus.mjs tries more windows and screens.
import test_tabs { BoundingBox, BrowserTab, css, open_tab }
import ./steps { add, offered, shortlisted }
import ./titles { birds, moon, storm, torch }

with test_tabs

fn open_for_mei(width: Int, height: Int) -> BrowserTab {
  tab = open_tab("/")
  tab.resize(width, height)
  tab.click("Mei")
  tab
}

fn is_between(box: BoundingBox, top: F64, bottom: F64) -> Bool {
  top <= box.y and box.y + box.height <= bottom
}

// Both the button and its lesson's title are in the window, and above the shortlist's buttons.
fn expect_to_see(tab: BrowserTab, button: Str, title: Str, window_height: F64) {
  expect tab.is_focused("{button} {title}")
  top = max(0.0, tab.bounding_box(css("#shortlist")).y)
  bottom = min(window_height, tab.bounding_box(css("#shortlist > footer")).y)
  expect is_between(tab.bounding_box("{button} {title}"), top, bottom)
  expect is_between(tab.bounding_box(css(".entries b", text: title)), top, bottom)
}

test "Tab doesn't stop on a Remove that's behind Note for the family" {
  tab = open_for_mei(1366, 650)
  for title in offered(tab) { add(tab, title) }
  for _ in 0..15 { tab.press("tab") }
  expect_to_see(tab, "Remove", torch, 650.0)
}

test "every Change and Remove on a long shortlist is seen as Tab or Shift+Tab reaches it" {
  set_time_limit(120s)
  tab = open_for_mei(1366, 768)
  tab.click("Everything")
  tab.click("Due Sun 28 Feb")
  for title in offered(tab)[..10] { add(tab, title) }
  titles = shortlisted(tab)
  expect titles.has(storm)

  tab.focus("Tue 23 Feb: 0 packs")
  for title in titles {
    for button in ["Change", "Remove"] {
      tab.press("tab")
      expect_to_see(tab, button, title, 768.0)
    }
  }

  tab.press("tab")
  for title in titles.reversed() {
    for button in ["Remove", "Change"] {
      tab.press("shift+tab")
      expect_to_see(tab, button, title, 768.0)
    }
  }
}

test "the floating Shortlist button doesn't cover a version that Tab reaches" {
  tab = open_tab("/")
  tab.resize(390, 800)
  add(tab, moon)
  for _ in 0..4 {
    tab.press("tab")
    expect is_between(tab.bounding_box(css(":focus")), 0.0, tab.bounding_box(css("button.bar")).y)
  }

  expect tab.is_focused("{birds}: Audio")
}
