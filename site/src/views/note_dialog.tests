import test_tabs { css, open_tab }
import ../steps { add }

with test_tabs

test "the note lists every part for both children, in the order that they come" {
  tab = open_tab("/")
  expect tab.is_disabled("Note for the family")
  tab.click("Why the Moon changes shape: Radio + print")
  add(tab, "Why the Moon changes shape")
  tab.click("Tom")
  tab.click("How a storm builds: Radio + slides")
  add(tab, "How a storm builds")

  // Tuesday's airing clashes with the storm's, so this one is heard on Thursday.
  tab.click("Where bore water comes from: Radio")
  add(tab, "Where bore water comes from")
  tab.click("Note for the family")
  expect tab.texts(css("dialog dt"))
    == ["Mon 1 Feb", "Tue 2 Feb", "Thu 4 Feb", "Mon 8 Feb", "Thu 11 Feb"]
  expect tab.count(css("dialog dd")) == 6

  tab.click("Copy")
  expect tab.is_visible("The note is copied.")
  expect tab.copied() == """
    February's lessons for Gidgee Downs

    Mon 1 Feb
    - Downloaded overnight: “How a storm builds” for Tom (Slides)

    Tue 2 Feb
    - Radio at 9:15 am, 20 min: “How a storm builds” for Tom (Broadcast)

    Thu 4 Feb
    - Radio at 2:00 pm, 25 min: “Where bore water comes from” for Tom (Broadcast)
    - On the mail plane: “Why the Moon changes shape” for Ruby (Moon cards)

    Mon 8 Feb
    - Radio at 9:00 am, 20 min: “Why the Moon changes shape” for Ruby (Broadcast)

    Thu 11 Feb
    - On the mail plane: “Why the Moon changes shape” for Ruby (Moon diary, optional)

    """
}
