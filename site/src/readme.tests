// Follows the example in README.md, so change the two together.
import test_tabs { css, open_tab }
import ./steps {
  add, add_as, choose_way, entry_versions, missed, open_note, open_ways, shortlisted,
}
import ./titles { moon, torch, water }

test "the README's example goes from a fresh page to the family's note" with test_tabs {
  tab = open_tab("/")
  expect tab.is_visible("6 lessons can reach Ruby by Mon 8 Feb") and tab.is_visible("60 MB a night")

  add(tab, moon)
  expect entry_versions(tab) == ["Video for Ruby · 260 MB"]
  expect tab.is_checked("{water}: Audio") and missed(tab) == [torch]

  expect open_ways(tab, torch) == [
    "{moon} for Ruby goes from Video to Audio + slides. Complete Mon 1 Feb.",
    "{torch} for Ruby comes as Video. Complete Sun 7 Feb.",
  ]
  choose_way(tab, moon)
  expect shortlisted(tab) == [moon, torch]

  tab.click("Tom")
  tab.click(css("[data-lesson=moon] button", text: "Needed for Tom by Mon 8 Feb"))
  add_as(tab, water, "Radio")

  open_note(tab)
  tab.click("Copy")
  expect tab.copied() == """
    February's lessons for Gidgee Downs

    Mon 1 Feb
    - Downloaded overnight: “Why the Moon changes shape” for Ruby and Tom (Recording)
    - Downloaded overnight: “Why the Moon changes shape” for Ruby and Tom (Slides)

    Tue 2 Feb
    - Radio at 9:00 am, 25 min: “Where bore water comes from” for Tom (Broadcast)

    Sun 7 Feb
    - Downloaded overnight: “Build a torch” for Ruby (Video)

    Thu 11 Feb
    - On the mail plane: “Why the Moon changes shape” for Ruby and Tom (Moon diary, optional)

    """
}
