// The three ways that a lesson can reach a household.
import json { Json }
import ./calendar { Day, Weekday, last_day, weekday_of }
import ./lesson { Pack }

pub type Allowance = Int where 0 <= it <= 100_000, "Enter a whole number from 0 to 100,000."
pub type ListeningTime = Int where 0 <= it <= 24 * 60, "Enter a whole number from 0 to 1,440."

pub data Connection {
  // What isn't used in one night doesn't carry over to the next.
  nightly_megabytes: Allowance = 0,
  // How long someone can sit at the household's one radio each day.
  listening_minutes: ListeningTime = 0,
  mail_day: Weekday? = none,
  // No plane can land before this, as when the airstrip is flooded.
  airstrip_opens: Day = 1,
}

pub Connection is Json

pub fn Connection.has_satellite(self) -> Bool { @nightly_megabytes > 0 }
pub fn Connection.has_radio(self) -> Bool { @listening_minutes > 0 }

pub fn Connection.has_plane_on(self, day: Day) -> Bool {
  @mail_day == weekday_of(day) and day >= @airstrip_opens
}

// Returns the day of the first plane that can carry the pack, or none if there's none this month.
pub fn Connection.landing(self, pack: Pack) -> Day? {
  claim if result is some(day) { day >= pack.ready and @has_plane_on(day) }
  claim every day: Day {
    if day >= pack.ready and @has_plane_on(day) { result is some(first) and first <= day }
  }

  for day in pack.ready..=last_day {
    if @has_plane_on(day) { return day }
  }

  none
}

pub fn Connection.lands_by(self, pack: Pack, due: Day) -> Bool {
  claim result == (any day: Day { pack.ready <= day <= due and @has_plane_on(day) })

  @landing(pack) is some(day) and day <= due
}

// A plane has no set hour, so its pack can only be counted on from the day after.
pub fn Connection.lands_before(self, pack: Pack, needed: Day) -> Bool {
  claim result == (any day: Day { pack.ready <= day < needed and @has_plane_on(day) })

  @landing(pack) is some(day) and day < needed
}

test "a pack goes on the first plane once it's ready" {
  thursdays = Connection { mail_day: :thursday }
  expect thursdays.landing(Pack { name: "Cards", ready: 4 }) == 4
  expect thursdays.landing(Pack { name: "Cards", ready: 5 }) == 11
  expect thursdays.landing(Pack { name: "Cards", ready: 26 }) is none
}

test "no pack lands on a flooded airstrip, or where there's no mail run" {
  cards = Pack { name: "Cards", ready: 1 }
  expect Connection { mail_day: :thursday, airstrip_opens: 12 }.landing(cards) == 18
  expect Connection {}.landing(cards) is none
}
