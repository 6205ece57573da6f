// Shared steps and readings for the page's tests.
import test_tabs { BrowserTab, css, open_tab, role }
import ./titles { moon, tracks }

// The cards

pub fn pick(tab: BrowserTab, pupil: Str, due: Str) {
  tab.click(pupil)
  tab.click("Due {due}")
}

pub fn open_for(pupil: Str, due: Str) -> BrowserTab {
  tab = open_tab("/")
  pick(tab, pupil, due)
  tab
}

pub fn offered(tab: BrowserTab) -> List<Text> { tab.texts(css("ul.offered header h3")) }
pub fn missed(tab: BrowserTab) -> List<Text> { tab.texts(css("ul.missed h3")) }

// The text of each element that matches the selector, in one lesson's card.
pub fn card(tab: BrowserTab, id: Str, selector: Str) -> List<Text> {
  tab.texts(css("[data-lesson={id}] {selector}"))
}

// What a card shows beside its Add button.
pub fn warnings(tab: BrowserTab, id: Str) -> List<Text> { card(tab, id, "footer :is(summary, p)") }

pub fn add(tab: BrowserTab, title: Str) { tab.click("Add to shortlist: {title}") }

pub fn add_as(tab: BrowserTab, title: Str, version: Str) {
  tab.click("{title}: {version}")
  add(tab, title)
}

pub fn with_two_videos() -> BrowserTab {
  tab = open_tab("/")
  add_as(tab, moon, "Video")
  add_as(tab, tracks, "Video")
  tab
}

// The shortlist

pub fn shortlisted(tab: BrowserTab) -> List<Text> { tab.texts(css(".entries b")) }
pub fn notices(tab: BrowserTab) -> List<Text> { tab.texts(css(".notices li")) }

// Under its title, each entry has a line for its version and then one for its dates.
pub fn entries(tab: BrowserTab) -> List<Text> { tab.texts(css(".entries small")) }
pub fn entry_versions(tab: BrowserTab) -> List<Text> { tab.texts(css(".entries .what")) }
pub fn entry_dates(tab: BrowserTab) -> List<Text> { tab.texts(css(".entries .when")) }

// The dialogs

pub fn expect_dialog_to_fit(tab: BrowserTab, width: F64, height: F64) {
  box = tab.bounding_box(css("dialog"))
  expect box.x >= 0.0 and box.x + box.width <= width
  expect box.y >= 0.0 and box.y + box.height <= height
  expect not tab.overflows_horizontally(css("dialog"))
    and not tab.overflows_horizontally(css("html"))
}

// Names a pupil in an open Change, or takes them off.
pub fn toggle_name(tab: BrowserTab, pupil: Str) { tab.click(role(:checkbox, "For {pupil}")) }

// Leaves the dialog open, with nothing saved.
pub fn enter_connection(tab: BrowserTab, field: Str, value: Str) {
  tab.click("Change connection")
  tab.type(field, value)
}

pub fn reconnect(tab: BrowserTab, field: Str, value: Str) {
  enter_connection(tab, field, value)
  tab.click("Save")
}

// Each way has a line for the lesson that changes, one for the wanted lesson, and then any delays.
pub fn way_lines(tab: BrowserTab) -> List<Text> { tab.texts(css(".ways p")) }

pub fn open_ways(tab: BrowserTab, title: Str) -> List<Text> {
  tab.click("Make room for {title}")
  way_lines(tab)
}

pub fn choose_way(tab: BrowserTab, changing: Str) { tab.click("Choose to change {changing}") }

pub fn make_room(tab: BrowserTab, title: Str, changing: Str) {
  _ = open_ways(tab, title)
  choose_way(tab, changing)
}

// The note

pub const short_box = "Short, for a text message"

pub fn open_note(tab: BrowserTab) { tab.click("Note for the family") }

pub fn open_short_note(tab: BrowserTab) {
  open_note(tab)
  tab.click(short_box)
}

// The days in the family's note, each followed by its lines.
pub fn note(tab: BrowserTab) -> List<Text> {
  open_note(tab)
  found = tab.texts(css("dialog dt, dialog dd"))
  tab.click("Close")
  found
}

// The button is Copy or Print.
pub fn send_note(tab: BrowserTab, button: Str, is_short: Bool = false) {
  if is_short { open_short_note(tab) } else { open_note(tab) }
  tab.click(button)
  tab.click("Close")
}

pub fn is_note_out_of_date(tab: BrowserTab) -> Bool {
  tab.is_visible("The family's note has changed since you printed or copied it.")
}

// Other tabs

// Takes the steps, and then has another tab save what there was before them. This tab doesn't hear
// of that, so it goes on showing what the steps did.
pub fn undo_in_unheard_save(tab: BrowserTab, steps: fn()) {
  before = tab.stored(:unsent, "station-lessons")
  steps()
  tab.store(:unsent, "station-lessons", before, is_heard: false)
}

pub const another_tab_saved = "That wasn't saved, since another tab has just changed the shortlist."
