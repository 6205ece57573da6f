import ./connection { Connection }
import ./lesson { Pack }
import ./samples { episode, file, lesson_of, radio_booking, video_booking }

const everything = Connection { nightly_megabytes: 50, listening_minutes: 30, mail_day: :thursday }

fn obstacle(
  shortlist: Shortlist,
  version: Version,
  due: Day,
  needs_pictures: Bool = false,
) -> Obstacle? {
  lesson = lesson_of("new", [version], needs_pictures: needs_pictures)
  match consider(shortlist, Request { pupils: ["Ruby"], due }, lesson, version) {
    :offered(_) => none
    :blocked(found) => found
  }
}

test "a download is stopped by its size, or by having no dish" {
  expect obstacle(Shortlist(everything), file(:video, 150), 3) is none
  expect obstacle(Shortlist(everything), file(:video, 151), 3) == :too_big(151, 150)
  expect obstacle(Shortlist(Connection {}), file(:video, 1), 3) == :no_satellite
}

test "a broadcast is stopped by the timetable, a clash, the listening time or having no radio" {
  var shortlist = Shortlist(everything)
  expect shortlist.add(radio_booking("Fractions", 2, 540, 20))
  (at_once, after) = (episode(10, [(:tuesday, 550)]), episode(11, [(:tuesday, 560)]))
  expect obstacle(shortlist, Version { episodes: [at_once] }, 1) == :not_on_air
  expect obstacle(shortlist, Version { episodes: [at_once] }, 8) == :clash("Fractions")
  expect obstacle(shortlist, Version { episodes: [after] }, 8) == :no_listening_time
  expect obstacle(shortlist, Version { episodes: [after] }, 9) is none
  expect obstacle(Shortlist(Connection {}), Version { episodes: [after] }, 9) == :no_radio
}

test "a broadcast that's on time isn't offered while its picture cards are late" {
  version = Version {
    episodes: [episode(10, [(:monday, 540)])],
    packs: [Pack { name: "Cards", ready: 5 }],
  }

  expect obstacle(Shortlist(everything), version, 10) == :late_plane(11)
  expect obstacle(Shortlist(everything), version, 11) is none
  expect obstacle(Shortlist(Connection { listening_minutes: 30 }), version, 28) == :no_plane
}

test "only a lesson that needs pictures has to have its cards before the day of its broadcast" {
  version = Version {
    episodes: [episode(10, [(:thursday, 540)])],
    packs: [Pack { name: "Cards", ready: 1 }],
  }

  expect obstacle(Shortlist(everything), version, 4) is none
  expect obstacle(Shortlist(everything), version, 3, needs_pictures: true) == :not_on_air
  expect obstacle(Shortlist(everything), version, 10, needs_pictures: true) == :pictures_too_late
  expect obstacle(Shortlist(everything), version, 11, needs_pictures: true) is none

  // With no broadcast, a pack that lands on the due date is still on time.
  printed = Version { packs: version.packs }
  expect obstacle(Shortlist(everything), printed, 4, needs_pictures: true) is none
}

test "slides may finish on the day of their broadcast, and no later" {
  broadcast = episode(10, [(:tuesday, 540)])
  fitting = Version { ..file(:pictures, 100), episodes: [broadcast] }
  larger = Version { ..file(:pictures, 101), episodes: [broadcast] }
  expect obstacle(Shortlist(everything), fitting, 2, needs_pictures: true) is none
  expect obstacle(Shortlist(everything), larger, 2, needs_pictures: true) == :too_big(101, 100)
  expect obstacle(Shortlist(everything), larger, 8, needs_pictures: true) == :pictures_too_late
  expect obstacle(Shortlist(everything), larger, 9, needs_pictures: true) is none
  expect obstacle(Shortlist(everything), larger, 8) is none
}

test "neither a recording nor a broadcast will do for a lesson that needs pictures" {
  broadcast = Version { episodes: [episode(10, [(:monday, 540)])] }
  expect obstacle(Shortlist(everything), file(:audio, 5), 9, needs_pictures: true) == :no_pictures
  expect obstacle(Shortlist(everything), broadcast, 9, needs_pictures: true) == :no_pictures
  expect obstacle(Shortlist(everything), file(:pictures, 5), 9, needs_pictures: true) is none
}

test "an optional extra doesn't hold a lesson back, or count as its pictures" {
  request = Request { pupils: ["Ruby"], due: 9 }
  plain = lesson_of("a", [file(:audio, 5)])
  late = Lesson { ..plain, extra: Pack { name: "Poster", ready: 20 } }
  expect best_version(Shortlist(everything), request, late) == 0
  prompt = Lesson { ..plain, needs_pictures: true, extra: Pack { name: "Poster", ready: 1 } }
  expect best_version(Shortlist(everything), request, prompt) is none
}

test "as the allowance is used up, a lesson goes lighter and then drops out" {
  (request, lesson) =
    (Request { pupils: ["Ruby"], due: 4 }, lesson_of("a", [file(:video, 120), file(:audio, 20)]))
  var shortlist = Shortlist(everything)
  expect best_version(shortlist, request, lesson) == 0
  expect shortlist.add(video_booking("b", 100, 4))
  expect best_version(shortlist, request, lesson) == 1
  expect shortlist.add(video_booking("c", 90, 4))
  expect best_version(shortlist, request, lesson) is none
  expect earliest_due(shortlist, "Ruby", lesson) == 5
}

test "the first due date can be the month's first day or its last, and there may be none" {
  shortlist = Shortlist(everything)
  expect earliest_due(shortlist, "Ruby", lesson_of("a", [file(:video, 50)])) == 1
  expect earliest_due(shortlist, "Ruby", lesson_of("a", [file(:video, 1400)])) == 28
  expect earliest_due(shortlist, "Ruby", lesson_of("a", [file(:video, 1401)])) is none
  expect earliest_due(shortlist, "Ruby", lesson_of("a", [])) is none
}

test "a broadcast has no day to wait for if its cards land on the month's last" {
  version = Version {
    episodes: [episode(10, [(:sunday, 540)])],
    packs: [Pack { name: "Cards", ready: 22 }],
  }

  shortlist = Shortlist(Connection { listening_minutes: 10, mail_day: :sunday })
  expect obstacle(shortlist, version, 28) is none
  expect obstacle(shortlist, version, 28, needs_pictures: true) == :pictures_too_late
}
