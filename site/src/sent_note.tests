// The shortlist says when the family's note no longer reads as it did when it was sent.
import test_tabs { BrowserTab, open_tab }
import ./steps { add }

with test_tabs

const moon = "Why the Moon changes shape"

fn is_warned(tab: BrowserTab) -> Bool {
  tab.is_visible("The family's note has changed since you printed or copied it.")
}

fn send(tab: BrowserTab, button: Str) {
  tab.click("Note for the family")
  tab.click(button)
  tab.click("Close")
}

fn set_allowance(tab: BrowserTab, megabytes: Int) {
  tab.click("Change connection")
  tab.type("Megabytes a night", "{megabytes}")
  tab.click("Save")
}

test "the shortlist says so while a note that was copied or printed would read differently" {
  (tab, button) = (open_tab("/"), each("Copy", "Print"))
  add(tab, moon)
  send(tab, button)
  set_allowance(tab, 55)
  expect not is_warned(tab)

  set_allowance(tab, 35)
  expect is_warned(tab)
  tab.reload()
  expect is_warned(tab)
  tab.click("Mei")
  expect not is_warned(tab)

  tab.click("Tom")
  expect is_warned(tab)
  set_allowance(tab, 60)
  expect not is_warned(tab)
  set_allowance(tab, 35)
  expect is_warned(tab)
  send(tab, button)
  expect not is_warned(tab)
}

test "a note that was only read is never said to have changed" {
  tab = open_tab("/")
  add(tab, moon)
  tab.click("Note for the family")
  tab.click("Close")
  set_allowance(tab, 35)
  expect not is_warned(tab)
}
