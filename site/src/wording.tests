import ./rules/booking { Session }
import ./rules/samples { radio_booking }

// A reason is proved to be true as a value. These are the words that the teacher reads for each.
test obstacle {
  :already_listed        => "Already on the shortlist"
  :no_pictures           => "No pictures"
  :no_satellite          => "No satellite"
  :too_big(1260, 1200)   => "1,260 MB, only 1,200 free"
  :no_radio              => "No radio"
  :not_on_air            => "Not on air in time"
  :clash("Birds by ear") => "Clashes with “Birds by ear”"
  :no_listening_time     => "Not enough listening time"
  :no_plane              => "No plane this month"
  :late_plane(11)        => "Lands Thu 11 Feb"
  :pictures_too_late     => "Pictures would miss the broadcast"
}

test "the notice for a serial that has moved gives every episode's time" {
  sessions: List<Session> = [
    Session { day: 8, start: 550, minutes: 15 },
    Session { day: 12, start: 540, minutes: 15 },
  ]
  expect refitted(radio_booking("Birds", 1, 550, 15), :moved_broadcast(sessions))
    == "“Birds” for Tom has moved, and is now heard on Mon 8 Feb at 9:10 am and Fri 12 Feb at 9:00 am."
}
