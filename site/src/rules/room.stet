// Makes room for a lesson by changing just one of the others on the shortlist.
import ./booking { Booking, Session }
import ./delays { Delay, delays_between, has_every_delay }
import ./holding { Need, best_fit, hold }
import ./lesson { Lesson, Version }
import ./offers { Request, consider }
import ./radio
import ./rebooking { is_next_best, is_tried_before, stands_in_for, versions_to_try }
import ./search { choose, is_choice }
import ./shortlist {
  Shortlist, can_take, fewer_leave_more_room, fits_beside, is_added_last_for_its_day,
}

// The sizes are positions among the lesson's versions.
type Aim =
  | any_version(pick: Size?)
  | switch_back(to: Size)
  // It's listed, and this is its booking with the new name and date.
  | hold(Booking)

// What a lesson's card can't have while the shortlist stays as it is.
pub type Want { shortlist: Shortlist, lesson: Lesson, request: Request, aim: Aim }
  claim if @aim is :hold(sooner) { is_booking_for(sooner, @lesson, @request) }
  // If the lesson is listed, it's wanted for everyone that it's for, and no later.
  claim every was in @shortlist.bookings {
    if was.lesson.id == @lesson.id {
      was.lesson == @lesson
        and was.pupils.all(pupil => @request.pupils.has(pupil))
        and @request.due <= was.due
    }
  }

spec fn is_booking_for(booking: Booking, lesson: Lesson, request: Request) -> Bool {
  booking.lesson == lesson and booking.pupils == request.pupils and booking.due == request.due
}

// Returns none unless the lesson has dropped out, has switched, or is listed and can't be held.
pub fn want_of(shortlist: Shortlist, need: Need, lesson: Lesson, pick: Size?) -> Want? {
  spec asked = Request { pupils: [need.pupil], due: need.due }

  claim if result is some(want) { want.shortlist == shortlist and want.lesson.id == lesson.id }

  // A listed lesson is wanted just if Needed for is refused, and with that name and date.
  claim every was in shortlist.bookings {
    if was.lesson.id == lesson.id {
      (result is not none) == (hold(shortlist, lesson.id, need) is none)
        and (if result is some(want) {
          want.aim == :hold(Booking { ..was, pupils: need.joining(was.pupils), due: need.due })
        })
    }
  }

  // Any other is wanted just if its card would select something else with nothing listed.
  claim if not shortlist.has(lesson.id) {
    every alone: Size? {
      every now: Size? {
        if is_choice(alone, pick, Shortlist(shortlist.connection), asked, lesson)
            and is_choice(now, pick, shortlist, asked, lesson) {
          if alone is some(to) and now != alone {
            result is some(want)
              and want.lesson == lesson
              and want.request == asked
              and (if now is none {
                want.aim == :any_version(pick)
              } else {
                want.aim == :switch_back(to)
              })
          } else {
            result is none
          }
        }
      }
    }
  }

  if shortlist.booking_of(lesson.id) is some(was) {
    if hold(shortlist, lesson.id, need) is not none { return none }
    request = Request { pupils: need.joining(was.pupils), due: need.due }
    sooner = Booking { ..was, pupils: request.pupils, due: request.due }
    return Want { shortlist, lesson: was.lesson, request, aim: :hold(sooner) }
  }

  request = Request { pupils: [need.pupil], due: need.due }
  unhindered = try choose(Shortlist(shortlist.connection), request, lesson, pick)
  chosen = choose(shortlist, request, lesson, pick)
  if chosen == unhindered { return none }
  aim = if chosen is none { Aim.any_version(pick) } else { Aim.switch_back(unhindered) }
  Want { shortlist, lesson, request, aim }
}

// Whether this booking would do for the wanted lesson.
spec fn Want.accepts(self, booking: Booking) -> Bool {
  is_booking_for(booking, @lesson, @request)
    and (match @aim {
      :any_version(_) => @lesson.versions.has(booking.version)
      :switch_back(to) => @lesson.versions.get(to) == booking.version
      :hold(sooner) => booking == sooner or @lesson.versions.has(booking.version)
    })
}

// Whether it has the version that the card would select, or that Needed for would give.
spec fn Want.prefers(self, booking: Booking, others: Shortlist) -> Bool {
  match @aim {
    :any_version(pick) => any at in 0..@lesson.versions.size {
      is_choice(at, pick, others, @request, @lesson) and booking.version == @lesson.versions[at]
    }
    :switch_back(to) => @lesson.versions.get(to) == booking.version
    :hold(sooner) => if can_take(others, sooner) {
      booking == sooner
    } else {
      is_next_best(booking, sooner, others.bookings, others.connection)
    }
  }
}

// What the lesson would get beside these others, or none if they leave no room for it.
fn Want.booking_beside(self, others: Shortlist) -> Booking? {
  claim if result is some(booking) {
    @accepts(booking) and can_take(others, booking) and @prefers(booking, others)
  }

  claim every booking: Booking {
    if @accepts(booking) and can_take(others, booking) { result is not none }
  }

  position = match @aim {
    :any_version(pick) => try choose(others, @request, @lesson, pick)
    :switch_back(to) => to
    :hold(sooner) => return best_fit(others, sooner)
  }

  :offered(offer) = consider(others, @request, @lesson, @lesson.versions[position]) else return none
  offer.booking
}

// The booking `was` becomes `changed`, so that `wanted` can go on.
pub type Way {
  pub readonly before: Shortlist,
  pub readonly was: Booking,
  pub readonly changed: Booking,
  pub readonly wanted: Booking,
  pub readonly after: Shortlist,
}
  // The lesson that gives way was listed, and keeps its pupils and its due date.
  claim @before.bookings.has(@was) and stands_in_for(@changed, @was)
  claim @was.lesson.id != @wanted.lesson.id
  // Both go on just as the way says, and nothing else changes.
  claim @after.bookings.has(@changed) and @after.bookings.has(@wanted)
  claim @after.connection == @before.connection
  claim all_but(@after, @was, @wanted.lesson) == all_but(@before, @was, @wanted.lesson)
  // No lesson comes off, loses a name or is due any later.
  claim every promised in @before.bookings {
    any now in @after.bookings { keeps_the_promise_of(now, promised) }
  }

spec fn keeps_the_promise_of(now: Booking, promised: Booking) -> Bool {
  now.lesson == promised.lesson
    and promised.pupils.all(pupil => now.pupils.has(pupil))
    and now.due <= promised.due
}

spec fn all_but(shortlist: Shortlist, changing: Booking, wanted: Lesson) -> [Booking] {
  shortlist.bookings
    .filter(other => other.lesson.id != wanted.id)
    .filter(other => other.lesson.id != changing.lesson.id)
}

pub fn Way.only_moves_a_broadcast(self) -> Bool { @changed.version == @was.version }

// The way gives the new dates of its own two lessons, so these are the others.
pub fn Way.delays(self) -> List<Delay> {
  claim has_every_delay(result, @before, @after, [@was.lesson.id, @wanted.lesson.id])
  claim every delay in result { delay.is_true_of(@before, @after) }

  delays_between(@before, @after)
    .filter(delay => delay.lesson_id != @was.lesson.id and delay.lesson_id != @wanted.lesson.id)
}

// Whether both lessons would fit, if a listed one had this version at these airings.
spec fn Want.is_helped_by(self, was: Booking, version: Version, sessions: List<Session>) -> Bool {
  (others, connection) = (all_but(@shortlist, was, @lesson), @shortlist.connection)
  changed = Booking { ..was, version, sessions }
  fits_beside(others, connection, changed)
    and (any wanted: Booking {
      @accepts(wanted) and fits_beside(others + [changed], connection, wanted)
    })
}

spec fn Want.can_be_helped_by(self, was: Booking) -> Bool {
  any version in was.lesson.versions {
    any sessions: List<Session> { @is_helped_by(was, version, sessions) }
  }
}

// The changed lesson goes last for its day, and then the wanted one gets its choice and does too.
spec fn Want.is_met_by(self, way: Way) -> Bool {
  way.before == @shortlist
    and @accepts(way.wanted)
    and (any between: Shortlist {
      between.connection == @shortlist.connection
        and is_added_last_for_its_day(
          all_but(@shortlist, way.was, @lesson),
          way.changed,
          between.bookings,
        )
        and is_added_last_for_its_day(between.bookings, way.wanted, way.after.bookings)
        and @prefers(way.wanted, between)
    })
}

spec fn Want.has_next_version(self, way: Way) -> Bool {
  versions = way.was.lesson.versions
  any chosen in 0..versions.size {
    way.changed.version == versions[chosen]
      and (every passed in 0..versions.size {
        if is_tried_before(passed, chosen, versions.find(way.was.version) else 0) {
          every sessions: List<Session> { not @is_helped_by(way.was, versions[passed], sessions) }
        }
      })
  }
}

pub fn Want.ways(self) -> List<Way> {
  // There's a way for just those listed lessons whose change alone would do.
  claim every was in @shortlist.bookings {
    result.any(way => way.was == was) == @can_be_helped_by(was)
  }

  // Each takes the first version with which both lessons fit.
  claim every way in result { @is_met_by(way) and @has_next_version(way) }

  // Those that only move a broadcast come first, and otherwise they're in the shortlist's order.
  claim every later in 0..result.size {
    every earlier in 0..later {
      if result[earlier].only_moves_a_broadcast() == result[later].only_moves_a_broadcast() {
        appears_before(@shortlist.bookings, result[earlier].was, result[later].was)
      } else {
        result[earlier].only_moves_a_broadcast()
      }
    }
  }

  found = @shortlist.bookings.filter_map(was => @way_by_changing(was))
  found.sorted_by(way => not way.only_moves_a_broadcast())
}

pub fn Want.has_a_way(self) -> Bool {
  claim result == (any was in @shortlist.bookings { @can_be_helped_by(was) })

  @shortlist.bookings.any(was => @way_by_changing(was) is not none)
}

fn Want.way_by_changing(self, was: Booking) -> Way? {
  require @shortlist.bookings.has(was)
  claim (result is not none) == @can_be_helped_by(was)
  claim if result is some(way) {
    way.was == was and @is_met_by(way) and @has_next_version(way)
  }

  if was.lesson.id == @lesson.id { return none }
  var others = @shortlist
  _ = others.remove(@lesson.id)
  _ = others.remove(was.lesson.id)

  // Most lessons wouldn't help even by coming off, and this saves trying all of their airings.
  if @booking_beside(others) is none {
    prove every changed: Booking {
      every wanted: Booking {
        if fits_beside(others.bookings + [changed], others.connection, wanted) {
          can_take(others, wanted)
        }
      }
    } by {
      fewer_leave_more_room(others, others.bookings + [changed])
    }

    return none
  }

  for version in versions_to_try(was) {
    if @way_with(was, version, others) is some(way) { return way }
  }

  none
}

fn Want.way_with(self, was: Booking, version: Version, others: Shortlist) -> Way? {
  proved require @shortlist.bookings.has(was) and was.lesson.versions.has(version)
  proved require others.bookings == all_but(@shortlist, was, @lesson)
  proved require others.connection == @shortlist.connection
  claim every sessions: List<Session> {
    if @is_helped_by(was, version, sessions) { result is not none }
  }

  claim if result is some(way) {
    way.was == was
      and way.changed.version == version
      and @is_helped_by(was, version, way.changed.sessions)
      and @is_met_by(way)
  }

  // A version's first free airings may be just the ones that are wanted, so all have to be tried.
  for sessions in radio.all_airings(version.episodes, was.due) {
    if @way_to(was, version, sessions, others) is some(way) { return way }
  }

  none
}

fn Want.way_to(
  self,
  was: Booking,
  version: Version,
  sessions: List<Session>,
  others: Shortlist,
) -> Way? {
  proved require @shortlist.bookings.has(was) and was.lesson.versions.has(version)
  proved require others.bookings == all_but(@shortlist, was, @lesson)
  proved require others.connection == @shortlist.connection
  claim (result is not none) == @is_helped_by(was, version, sessions)
  claim if result is some(way) {
    way.was == was and way.changed == Booking { ..was, version, sessions } and @is_met_by(way)
  }

  changed = Booking { ..was, version, sessions }
  if not others.has_room_for(changed) { return none }
  var after = copy others
  _ = after.add(changed)
  proof fewer_leave_more_room(after, others.bookings + [changed])
  wanted = try @booking_beside(after)
  prove fits_beside(others.bookings + [changed], others.connection, wanted)
  spec between = after
  _ = after.add(wanted)
  proof taking_off_what_was_added(between.bookings, wanted, after.bookings)
  proof taking_off_what_was_added(others.bookings, changed, between.bookings)
  prove after.bookings.has(changed) and after.bookings.has(wanted)
  prove every other in others.bookings { after.bookings.has(other) }
  prove every promised in @shortlist.bookings {
    if promised.lesson.id == @lesson.id {
      keeps_the_promise_of(wanted, promised)
    } else if promised.lesson.id == was.lesson.id {
      keeps_the_promise_of(changed, promised)
    } else {
      after.bookings.has(promised) and keeps_the_promise_of(promised, promised)
    }
  }

  Way { before: @shortlist, was, changed, wanted, after }
}

proof fn taking_off_what_was_added(before: [Booking], added: Booking, after: [Booking]) {
  require is_added_last_for_its_day(before, added, after)
  require before.all(other => other.lesson.id != added.lesson.id)
  claim after.filter(other => other.lesson.id != added.lesson.id) == before
}

// What stops an Undo, with the title of the lesson that it's about.
pub type Hindrance = removed(title: Text) | changed(title: Text) | no_room(title: Text)

// Gives the shortlist with both lessons as they were before this way was taken.
pub fn Way.undo(self, shortlist: Shortlist) -> Shortlist {
  spec others = all_but(shortlist, @was, @wanted.lesson)

  // If nothing else has changed, it gives the very list that there was.
  claim if shortlist == @after { succeeds and result == @before }

  // It's refused if either lesson has been changed or removed.
  claim if succeeds {
    shortlist.bookings.has(@changed) and shortlist.bookings.has(@wanted)
  }

  // Otherwise it's only refused if the old bookings no longer fit.
  claim if shortlist.bookings.has(@changed) and shortlist.bookings.has(@wanted) and fails {
    not fits_beside(others, shortlist.connection, @was)
      or (any listed in @before.bookings {
        listed.lesson.id == @wanted.lesson.id
          and not fits_beside(others + [@was], shortlist.connection, listed)
      })
  }

  // Both lessons are as they were, which for the wanted one may be unlisted, and no other changes.
  claim if succeeds {
    result.connection == shortlist.connection
      and result.bookings.has(@was)
      and all_but(result, @was, @wanted.lesson) == others
      and (every booking: Booking {
        if booking.lesson.id == @wanted.lesson.id {
          result.bookings.has(booking) == @before.bookings.has(booking)
        }
      })
  }

  for booking in [@changed, @wanted] {
    if not shortlist.has(booking.lesson.id) { fail Hindrance.removed(booking.lesson.title) }
    if not shortlist.bookings.has(booking) { fail Hindrance.changed(booking.lesson.title) }
  }

  var undone = shortlist
  _ = undone.remove(@wanted.lesson.id)
  _ = undone.remove(@was.lesson.id)

  // The old bookings get their places back as if they'd been removed, and those removals undone.
  var earlier = @before
  wanted_was = earlier.remove(@wanted.lesson.id)
  spec between = earlier
  prove if wanted_was is none { between.bookings == @before.bookings }
  changed_was = earlier.remove(@was.lesson.id) else panic("it was listed")
  prove changed_was.booking == @was
  prove if shortlist == @after { undone == earlier }
  if not undone.put_back(changed_was) { fail Hindrance.no_room(@was.lesson.title) }
  prove every other in undone.bookings { other == @was or others.has(other) }
  proof filter_all(undone.bookings, other => other.lesson.id != @wanted.lesson.id)
  prove all_but(undone, @was, @wanted.lesson) == others
  proof fewer_leave_more_room(undone, others + [@was])
  if wanted_was is some(removal) and not undone.put_back(removal) {
    fail Hindrance.no_room(@wanted.lesson.title)
  }

  undone
}
