// The shortlist says when the family's note no longer reads as it did when it was sent.
import test_tabs { BrowserTab, open_tab }
import ./steps {
  add, add_as, is_note_out_of_date, open_note, open_short_note, reconnect, send_note, short_box,
}
import ./titles { birds, moon, tracks }

with test_tabs

fn set_allowance(tab: BrowserTab, megabytes: Int) {
  reconnect(tab, "Megabytes a night", "{megabytes}")
}

test "the shortlist says so while a note that was copied or printed would read differently" {
  set_time_limit(120s)
  (tab, button) = (open_tab("/"), each("Copy", "Print"))
  add(tab, moon)
  send_note(tab, button)
  set_allowance(tab, 55)
  expect not is_note_out_of_date(tab)

  set_allowance(tab, 35)
  expect is_note_out_of_date(tab)
  tab.reload()
  expect is_note_out_of_date(tab)
  tab.click("Mei")
  expect not is_note_out_of_date(tab)

  tab.click("Tom")
  expect is_note_out_of_date(tab)
  set_allowance(tab, 60)
  expect not is_note_out_of_date(tab)
  set_allowance(tab, 35)
  expect is_note_out_of_date(tab)
  send_note(tab, button)
  expect not is_note_out_of_date(tab)
}

test "a note that was only read is never said to have changed" {
  tab = open_tab("/")
  add(tab, moon)
  open_note(tab)
  tab.click("Close")
  set_allowance(tab, 35)
  expect not is_note_out_of_date(tab)
}

// These can be made in this order.
type Change =
  | addition
  | earlier_date
  | new_name
  | undone_removal
  | less_listening
  | less_data
  | flood
  | removal
  | other_station

fn make(tab: BrowserTab, change: Change) {
  match change {
    :addition => add(tab, birds)
    :earlier_date => {
      tab.click("Due Fri 5 Feb")
      tab.type("Search lessons", "moon")
      tab.click("Needed for Ruby by Fri 5 Feb")
    }
    :new_name => {
      tab.click("Tom")
      tab.click("Needed for Tom by Fri 5 Feb")
    }
    :undone_removal => {
      tab.click("Remove {moon}")
      tab.click("Undo")
    }
    :less_listening => reconnect(tab, "Radio minutes a day", "10")
    :less_data => set_allowance(tab, 55)
    :flood => reconnect(tab, "Airstrip", "Reopens Tue 9 Feb")
    :removal => tab.click("Remove {birds}")
    :other_station => {
      tab.click("Mei")
      add(tab, moon)
      send_note(tab, "Copy")
      tab.click("Remove {moon}")
    }
  }
}

test "after each kind of change in another tab, there's a warning just if the note reads differently" {
  set_time_limit(120s)
  (first, second) = (open_tab("/"), open_tab("/"))
  add(first, moon)
  send_note(first, "Copy")
  var warned_of = List<Change>()
  for change in Change.all {
    sent = first.copied()
    make(second, change)
    was_warned = is_note_out_of_date(first)
    send_note(first, "Copy")
    expect was_warned == (first.copied() != sent)
    if was_warned { warned_of.push(change) }
  }

  // The Moon still comes on 5 Feb at 55 MB, but the birds are a night later.
  expect warned_of == [:addition, :new_name, :less_data, :flood, :removal]
}

test "dismissing the warning forgets that note, even when the shortlist is empty" {
  tab = open_tab("/")
  add(tab, moon)
  send_note(tab, "Copy")
  tab.click("Remove {moon}")
  expect is_note_out_of_date(tab)
  tab.click("Dismiss the warning about the note")
  expect not is_note_out_of_date(tab)

  add(tab, birds)
  tab.reload()
  expect not is_note_out_of_date(tab)
}

test "the browser's own Print counts, but only while the note is open" {
  tab = open_tab("/")
  add(tab, moon)
  open_note(tab)
  print_from_the_menu(tab)
  tab.click("Close")
  set_allowance(tab, 35)
  print_from_the_menu(tab)
  expect is_note_out_of_date(tab)
}

fn print_from_the_menu(tab: BrowserTab) {
  tab.set_printing(true)
  tab.set_printing(false)
}

type Sender = copy_button | print_button | print_menu

fn send_open_note(tab: BrowserTab, sender: Sender) {
  match sender {
    :copy_button => tab.click("Copy")
    :print_button => tab.click("Print")
    :print_menu => print_from_the_menu(tab)
  }
}

test "sending the short note counts, and its checkbox neither raises nor clears the warning" {
  set_time_limit(120s)
  (tab, sender) = (open_tab("/"), each(Sender.copy_button, :print_button, :print_menu))
  add_as(tab, moon, "Video")
  open_short_note(tab)
  send_open_note(tab, sender)
  expect not is_note_out_of_date(tab)
  tab.click(short_box)
  expect not is_note_out_of_date(tab)
  tab.reload()
  expect not is_note_out_of_date(tab)

  add_as(tab, tracks, "Video")
  expect is_note_out_of_date(tab)
  saved = tab.stored(:unsent, "station-lessons")
  open_note(tab)
  for _ in 0..3 {
    tab.click(short_box)
    expect is_note_out_of_date(tab) and tab.stored(:unsent, "station-lessons") == saved
  }

  send_open_note(tab, sender)
  expect not is_note_out_of_date(tab)
}

test "the warning goes by the full note, even when the short one that was sent reads the same" {
  tab = open_tab("/")
  add_as(tab, moon, "Video")
  send_note(tab, "Copy", is_short: true)
  sent = tab.copied()

  // Only the optional diary comes by plane.
  reconnect(tab, "Airstrip", "Reopens Mon 15 Feb")
  expect is_note_out_of_date(tab)
  send_note(tab, "Copy", is_short: true)
  expect tab.copied() == sent and not is_note_out_of_date(tab)
}
