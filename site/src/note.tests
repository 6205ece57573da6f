import ./rules/connection { Connection }
import ./rules/samples { radio_booking, video_booking }

test "a day's broadcasts are listed by their times, whichever was added first" {
  var shortlist = Shortlist(Connection { nightly_megabytes: 50, listening_minutes: 60 })
  expect entries(shortlist).is_empty()
  expect shortlist.add(radio_booking("Late", 1, 14 * 60, 20))
  expect shortlist.add(radio_booking("Early", 1, 9 * 60, 10))
  expect shortlist.add(video_booking("Film", 50, 9))
  expect plain_text("Gidgee Downs", shortlist) == """
    February's lessons for Gidgee Downs

    Mon 1 Feb
    - Downloaded overnight: “Film” for Ruby (video)
    - Radio at 9:00 am, 10 min: “Early” for Tom (Episode)
    - Radio at 2:00 pm, 20 min: “Late” for Tom (Episode)

    """
}
