// Finds the ways to make room for a wanted lesson by changing just one of the others.
import ../booking { Booking, Session }
import ../delays { Delay, delays_between, has_every_delay }
import ../lesson { Lesson, Version }
import ../radio
import ../rebooking { is_tried_before, stands_in_for, versions_to_try }
import ../shortlist {
  Shortlist, can_take, fewer_leave_more_room, fits_beside, is_added_last_for_its_day,
}
import ./wanting { Want }

// The booking `was` becomes `changed`, so that `wanted` can go on.
pub type Way {
  pub readonly before: Shortlist,
  pub readonly was: Booking,
  pub readonly changed: Booking,
  pub readonly wanted: Booking,
  pub readonly after: Shortlist,
}
  // The lesson that gives way was listed, and keeps its pupils and its due date.
  claim @before.bookings.has(@was) and stands_in_for(@changed, @was)
  claim @was.lesson.id != @wanted.lesson.id
  // Both go on just as the way says, and nothing else changes.
  claim @after.bookings.has(@changed) and @after.bookings.has(@wanted)
  claim @after.connection == @before.connection
  claim bystanders(@after, @was, @wanted.lesson) == bystanders(@before, @was, @wanted.lesson)
  // No lesson comes off, loses a name or is due any later.
  claim every promised in @before.bookings {
    any now in @after.bookings { keeps_the_promise_of(now, promised) }
  }

spec fn keeps_the_promise_of(now: Booking, promised: Booking) -> Bool {
  now.lesson == promised.lesson
    and promised.pupils.all(pupil => now.pupils.has(pupil))
    and now.due <= promised.due
}

// The bookings that a way has to leave alone.
pub spec fn bystanders(shortlist: Shortlist, changing: Booking, wanted: Lesson) -> [Booking] {
  shortlist.bookings
    .filter(other => other.lesson.id != wanted.id)
    .filter(other => other.lesson.id != changing.lesson.id)
}

pub fn Way.only_moves_a_broadcast(self) -> Bool { @changed.version == @was.version }

// The way gives the new dates of its own two lessons, so these are the others.
pub fn Way.delays(self) -> List<Delay> {
  claim has_every_delay(result, @before, @after, [@was.lesson.id, @wanted.lesson.id])
  claim every delay in result { delay.is_true_of(@before, @after) }

  delays_between(@before, @after)
    .filter(delay => delay.lesson_id != @was.lesson.id and delay.lesson_id != @wanted.lesson.id)
}

// Whether both lessons would fit, if a listed one had this version at these airings.
spec fn is_helped_by(want: Want, was: Booking, version: Version, sessions: List<Session>) -> Bool {
  (others, connection) = (bystanders(want.shortlist, was, want.lesson), want.shortlist.connection)
  changed = Booking { ..was, version, sessions }
  fits_beside(others, connection, changed)
    and (any wanted: Booking {
      want.accepts(wanted) and fits_beside(others + [changed], connection, wanted)
    })
}

spec fn can_be_helped_by(want: Want, was: Booking) -> Bool {
  any version in was.lesson.versions {
    any sessions: List<Session> { is_helped_by(want, was, version, sessions) }
  }
}

// The changed lesson goes last for its day, and then the wanted one gets its choice and does too.
spec fn is_met_by(want: Want, way: Way) -> Bool {
  way.before == want.shortlist
    and want.accepts(way.wanted)
    and (any between: Shortlist {
      between.connection == want.shortlist.connection
        and is_added_last_for_its_day(
          bystanders(want.shortlist, way.was, want.lesson),
          way.changed,
          between.bookings,
        )
        and is_added_last_for_its_day(between.bookings, way.wanted, way.after.bookings)
        and want.prefers(way.wanted, between)
    })
}

spec fn has_next_version(want: Want, way: Way) -> Bool {
  versions = way.was.lesson.versions
  any chosen in 0..versions.size {
    way.changed.version == versions[chosen]
      and (every passed in 0..versions.size {
        if is_tried_before(passed, chosen, versions.find(way.was.version) else 0) {
          every sessions: List<Session> {
            not is_helped_by(want, way.was, versions[passed], sessions)
          }
        }
      })
  }
}

pub fn ways_for(want: Want) -> List<Way> {
  // There's a way for just those listed lessons whose change alone would do.
  claim every was in want.shortlist.bookings {
    result.any(way => way.was == was) == can_be_helped_by(want, was)
  }

  // Each takes the first version with which both lessons fit.
  claim every way in result { is_met_by(want, way) and has_next_version(want, way) }

  // Those that only move a broadcast come first, and otherwise they're in the shortlist's order.
  claim every later in 0..result.size {
    every earlier in 0..later {
      if result[earlier].only_moves_a_broadcast() == result[later].only_moves_a_broadcast() {
        appears_before(want.shortlist.bookings, result[earlier].was, result[later].was)
      } else {
        result[earlier].only_moves_a_broadcast()
      }
    }
  }

  found = want.shortlist.bookings.filter_map(was => try_each_version(want, was))
  found.sorted_by(way => not way.only_moves_a_broadcast())
}

pub fn has_a_way(want: Want) -> Bool {
  claim result == (any was in want.shortlist.bookings { can_be_helped_by(want, was) })

  want.shortlist.bookings.any(was => try_each_version(want, was) is not none)
}

// The first way that changes this listed lesson.
fn try_each_version(want: Want, was: Booking) -> Way? {
  require want.shortlist.bookings.has(was)
  claim (result is not none) == can_be_helped_by(want, was)
  claim if result is some(way) {
    way.was == was and is_met_by(want, way) and has_next_version(want, way)
  }

  if was.lesson.id == want.lesson.id { return none }
  var others = want.shortlist
  _ = others.remove(want.lesson.id)
  _ = others.remove(was.lesson.id)

  // Most lessons wouldn't help even by coming off, and this saves trying all of their airings.
  if want.booking_beside(others) is none {
    prove every changed: Booking {
      every wanted: Booking {
        if fits_beside(others.bookings + [changed], others.connection, wanted) {
          can_take(others, wanted)
        }
      }
    } by {
      fewer_leave_more_room(others, others.bookings + [changed])
    }

    return none
  }

  for version in versions_to_try(was) {
    if try_each_airing(want, was, version, others) is some(way) { return way }
  }

  none
}

// The first way that gives it this version. `others` is the shortlist without either lesson.
fn try_each_airing(want: Want, was: Booking, version: Version, others: Shortlist) -> Way? {
  proved require want.shortlist.bookings.has(was) and was.lesson.versions.has(version)
  proved require others.bookings == bystanders(want.shortlist, was, want.lesson)
  proved require others.connection == want.shortlist.connection
  claim every sessions: List<Session> {
    if is_helped_by(want, was, version, sessions) { result is not none }
  }

  claim if result is some(way) {
    way.was == was
      and way.changed.version == version
      and is_helped_by(want, was, version, way.changed.sessions)
      and is_met_by(want, way)
  }

  // A version's first free airings may be just the ones that are wanted, so all have to be tried.
  for sessions in radio.all_airings(version.episodes, was.due) {
    if try_one_change(want, was, version, sessions, others) is some(way) { return way }
  }

  none
}

// The way that gives it this version at these very airings.
fn try_one_change(
  want: Want,
  was: Booking,
  version: Version,
  sessions: List<Session>,
  others: Shortlist,
) -> Way? {
  proved require want.shortlist.bookings.has(was) and was.lesson.versions.has(version)
  proved require others.bookings == bystanders(want.shortlist, was, want.lesson)
  proved require others.connection == want.shortlist.connection
  claim (result is not none) == is_helped_by(want, was, version, sessions)
  claim if result is some(way) {
    way.was == was and way.changed == Booking { ..was, version, sessions } and is_met_by(want, way)
  }

  changed = Booking { ..was, version, sessions }
  if not others.has_room_for(changed) { return none }
  var after = copy others
  _ = after.add(changed)
  proof fewer_leave_more_room(after, others.bookings + [changed])
  wanted = try want.booking_beside(after)
  prove fits_beside(others.bookings + [changed], others.connection, wanted)
  spec between = after
  _ = after.add(wanted)
  proof taking_off_what_was_added(between.bookings, wanted, after.bookings)
  proof taking_off_what_was_added(others.bookings, changed, between.bookings)
  prove after.bookings.has(changed) and after.bookings.has(wanted)
  prove every other in others.bookings { after.bookings.has(other) }
  prove every promised in want.shortlist.bookings {
    if promised.lesson.id == want.lesson.id {
      keeps_the_promise_of(wanted, promised)
    } else if promised.lesson.id == was.lesson.id {
      keeps_the_promise_of(changed, promised)
    } else {
      after.bookings.has(promised) and keeps_the_promise_of(promised, promised)
    }
  }

  Way { before: want.shortlist, was, changed, wanted, after }
}

proof fn taking_off_what_was_added(before: [Booking], added: Booking, after: [Booking]) {
  require is_added_last_for_its_day(before, added, after)
  require before.all(other => other.lesson.id != added.lesson.id)
  claim after.filter(other => other.lesson.id != added.lesson.id) == before
}
