import ./samples { episode, radio_booking }

fn days(found: List<Session>?) -> List<Int>? {
  found.map(sessions => sessions.map(session => Int(session.day)))
}

test "a broadcast that clashes moves to its repeat" {
  talk = episode(20, [(:monday, 550), (:thursday, 840)])
  expect days(tune_in([], 60, [talk], 5)) == [1]
  expect days(tune_in([radio_booking("a", 1, 540, 20)], 60, [talk], 5)) == [4]
  expect tune_in([radio_booking("a", 1, 540, 20)], 60, [talk], 3) is none
}

test "a day's listening time can be filled exactly, and no more" {
  talk = episode(20, [(:monday, 600)])
  expect days(tune_in([radio_booking("a", 1, 540, 20)], 40, [talk], 28)) == [1]
  expect days(tune_in([radio_booking("a", 1, 540, 20)], 39, [talk], 28)) == [8]
}

test "episodes are heard in order, on separate days" {
  (first, second) = (episode(10, [(:friday, 540)]), episode(10, [(:tuesday, 540), (:friday, 600)]))
  expect days(tune_in([], 60, [first, second], 28)) == [5, 9]
  expect tune_in([], 60, [first, second], 8) is none
}
