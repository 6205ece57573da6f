import ./samples { episode, radio_booking }

fn days(found: List<Session>?) -> List<Int>? {
  found.map(sessions => sessions.map(session => Int(session.day)))
}

test "a broadcast that clashes moves to its repeat" {
  talk = episode(20, [(:monday, 550), (:thursday, 840)])
  expect days(tune_in([], 60, [talk], 5)) == [1]
  expect days(tune_in([radio_booking("a", 1, 540, 20)], 60, [talk], 5)) == [4]
  expect tune_in([radio_booking("a", 1, 540, 20)], 60, [talk], 3) is none
}

test "a day's listening time can be filled exactly, and no more" {
  talk = episode(20, [(:monday, 600)])
  expect days(tune_in([radio_booking("a", 1, 540, 20)], 40, [talk], 28)) == [1]
  expect days(tune_in([radio_booking("a", 1, 540, 20)], 39, [talk], 28)) == [8]
}

test "episodes are heard in order, on separate days" {
  (first, second) = (episode(10, [(:friday, 540)]), episode(10, [(:tuesday, 540), (:friday, 600)]))
  expect days(tune_in([], 60, [first, second], 28)) == [5, 9]
  expect tune_in([], 60, [first, second], 8) is none
}

test "all of a serial's airings are listed by its first episode, and then by its second" {
  (first, second) = (episode(10, [(:friday, 540), (:monday, 540)]), episode(10, [(:friday, 600)]))
  expect all_airings([first, second], 12).map(sessions => days(sessions))
    == [[1, 5], [1, 12], [5, 12], [8, 12]]
  expect all_airings([first, second], 4).is_empty()
  expect all_airings([], 1) == [[]]
}

test "of two airings on one day, the earlier hour is listed first" {
  talk = episode(10, [(:monday, 840), (:monday, 540)])
  expect all_airings([talk], 7).map(sessions => Int(sessions[0].start)) == [540, 840]
}
