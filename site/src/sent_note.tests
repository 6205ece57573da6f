// The shortlist says when the family's note no longer reads as it did when it was sent.
import test_tabs { BrowserTab, open_tab }
import ./steps { add, add_as, note }

with test_tabs

const moon = "Why the Moon changes shape"

fn is_warned(tab: BrowserTab) -> Bool {
  tab.is_visible("The family's note has changed since you printed or copied it.")
}

fn send(tab: BrowserTab, button: Str) {
  tab.click("Note for the family")
  tab.click(button)
  tab.click("Close")
}

fn reconnect(tab: BrowserTab, field: Str, value: Str) {
  tab.click("Change connection")
  tab.type(field, value)
  tab.click("Save")
}

fn set_allowance(tab: BrowserTab, megabytes: Int) {
  reconnect(tab, "Megabytes a night", "{megabytes}")
}

test "the shortlist says so while a note that was copied or printed would read differently" {
  (tab, button) = (open_tab("/"), each("Copy", "Print"))
  add(tab, moon)
  send(tab, button)
  set_allowance(tab, 55)
  expect not is_warned(tab)

  set_allowance(tab, 35)
  expect is_warned(tab)
  tab.reload()
  expect is_warned(tab)
  tab.click("Mei")
  expect not is_warned(tab)

  tab.click("Tom")
  expect is_warned(tab)
  set_allowance(tab, 60)
  expect not is_warned(tab)
  set_allowance(tab, 35)
  expect is_warned(tab)
  send(tab, button)
  expect not is_warned(tab)
}

test "a note that was only read is never said to have changed" {
  tab = open_tab("/")
  add(tab, moon)
  tab.click("Note for the family")
  tab.click("Close")
  set_allowance(tab, 35)
  expect not is_warned(tab)
}

type Change =
  | addition
  | removal
  | undone_removal
  | new_name
  | earlier_date
  | less_data
  | less_listening
  | flood
  | other_station

fn make(tab: BrowserTab, change: Change) {
  match change {
    :addition => add_as(tab, "How a storm builds", "Radio + slides")
    :removal => tab.click("Remove Birds by ear")
    :undone_removal => {
      tab.click("Remove {moon}")
      tab.click("Undo")
    }
    :new_name => {
      tab.click("Tom")
      tab.type("Search lessons", "moon")
      tab.click("Needed for Tom by Mon 8 Feb")
    }
    :earlier_date => {
      tab.click("Due Fri 5 Feb")
      tab.type("Search lessons", "moon")
      tab.click("Needed for Ruby by Fri 5 Feb")
    }
    :less_data => set_allowance(tab, 40)
    :less_listening => reconnect(tab, "Radio minutes a day", "10")
    :flood => reconnect(tab, "Airstrip", "Reopens Tue 9 Feb")
    :other_station => {
      tab.click("Mei")
      add(tab, moon)
      send(tab, "Copy")
      tab.click("Remove {moon}")
    }
  }
}

test "after each kind of change in another tab, there's a warning just if the note reads differently" {
  set_time_limit(120s)
  (first, second, change) = (open_tab("/"), open_tab("/"), each(Change.all))
  add(first, moon)
  add(first, "Birds by ear")
  sent = note(first)
  send(first, "Copy")
  make(second, change)
  expect is_warned(first) == (note(first) != sent)
  expect is_warned(first)
    == (change is not :undone_removal | :earlier_date | :less_listening | :other_station)
}
