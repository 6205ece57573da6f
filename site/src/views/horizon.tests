import test_tabs { css, open_tab }
import ../steps { add }
import ../titles { birds }

with test_tabs

test "each station is drawn with just the gear that it has" {
  tab = open_tab("/")
  for (id, gear) in [
    ("brolga", [1, 0, 1, 0]),
    ("mulga", [0, 1, 1, 0]),
    ("coolibah", [1, 1, 1, 1]),
    ("saltbush", [0, 1, 0, 0]),
  ] {
    expect ["dish", "mast", "airstrip", "flood"].map(
      part => tab.count(css("[data-station={id}] .{part}"))
    ) == gear
  }
}

test "a station's drawing picks its first pupil, unless one of its pupils is picked already" {
  tab = open_tab("/")
  tab.click(css("[data-station=coolibah] .drawing"))
  expect tab.texts(css(".horizon [aria-pressed=true]")) == ["Lachie"]
  tab.click("Isla")
  tab.click(css("[data-station=coolibah] .drawing"))
  expect tab.texts(css(".horizon [aria-pressed=true]")) == ["Isla"]
}

test "a station says how many lessons are on its shortlist" {
  tab = open_tab("/")
  add(tab, birds)
  expect tab.texts(css(".ground small"))[..2] == ["95 km out", "240 km out · 1 shortlisted"]
}
