// Makes room for a lesson by changing just one of the others on the shortlist.
import ./booking { Booking }
import ./holding { Need, best_fit, hold }
import ./lesson { Lesson }
import ./offers { Request, consider }
import ./radio
import ./rebooking { versions_to_try }
import ./search { choose }
import ./shortlist { Shortlist }

// The sizes are positions among the lesson's versions.
pub type Aim =
  | any_version(pick: Size?)
  | switch_back(to: Size)
  // It's listed, and this is its booking with the new name and date.
  | hold(Booking)

// What a lesson's card can't have while the shortlist stays as it is.
pub data Want { lesson: Lesson, request: Request, aim: Aim }

// Returns none unless the lesson has dropped out, has switched, or is listed and can't be held.
pub fn want_of(shortlist: Shortlist, need: Need, lesson: Lesson, pick: Size?) -> Want? {
  if shortlist.bookings.first_where(booking => booking.lesson.id == lesson.id) is some(was) {
    if hold(shortlist, lesson.id, need) is not none { return none }
    request = Request { pupils: need.joining(was.pupils), due: need.due }
    sooner = Booking { ..was, pupils: request.pupils, due: request.due }
    return Want { lesson: was.lesson, request, aim: :hold(sooner) }
  }

  request = Request { pupils: [need.pupil], due: need.due }
  unhindered = try choose(Shortlist(shortlist.connection), request, lesson, pick)
  chosen = choose(shortlist, request, lesson, pick)
  if chosen == unhindered { return none }
  Want {
    lesson,
    request,
    aim: if chosen is none { :any_version(pick) } else { :switch_back(unhindered) },
  }
}

// What the lesson would get beside these others, or none if they leave no room for it.
fn Want.booking_beside(self, others: Shortlist) -> Booking? {
  position = match @aim {
    :any_version(pick) => try choose(others, @request, @lesson, pick)
    :switch_back(to) => to
    :hold(sooner) => return best_fit(others, sooner)
  }

  :offered(offer) = consider(others, @request, @lesson, @lesson.versions[position]) else return none
  offer.booking
}

// The booking `was` becomes `changed`, so that `wanted` can go on.
pub type Way {
  pub readonly before: Shortlist,
  pub readonly was: Booking,
  pub readonly changed: Booking,
  pub readonly wanted: Booking,
  pub readonly after: Shortlist,
}

pub fn Way.only_moves_a_broadcast(self) -> Bool { @changed.version == @was.version }

// There's one for each listed lesson whose change alone would do.
pub fn ways(shortlist: Shortlist, want: Want) -> List<Way> {
  found = shortlist.bookings.filter_map(was => way_by_changing(was, shortlist, want))
  found.filter(way => way.only_moves_a_broadcast())
    + found.filter(way => not way.only_moves_a_broadcast())
}

pub fn has_a_way(shortlist: Shortlist, want: Want) -> Bool {
  shortlist.bookings.any(was => way_by_changing(was, shortlist, want) is not none)
}

fn way_by_changing(was: Booking, shortlist: Shortlist, want: Want) -> Way? {
  if was.lesson.id == want.lesson.id { return none }
  var others = shortlist
  _ = others.remove(want.lesson.id)
  _ = others.remove(was.lesson.id)

  // Most lessons wouldn't help even by coming off, and this saves trying all of their airings.
  if want.booking_beside(others) is none { return none }

  // A version's first free airings may be just the ones that are wanted, so all have to be tried.
  for version in versions_to_try(was) {
    for sessions in radio.all_airings(version.episodes, was.due) {
      changed = Booking { ..was, version, sessions }
      if not others.has_room_for(changed) { continue }
      var after = copy others
      _ = after.add(changed)
      wanted = want.booking_beside(after) else continue
      _ = after.add(wanted)
      return Way { before: shortlist, was, changed, wanted, after }
    }
  }

  none
}

// What stops an Undo, with the title of the lesson that it's about.
pub type Hindrance = removed(title: Text) | changed(title: Text) | no_room(title: Text)

// Gives the shortlist with both lessons as they were before this way was taken.
pub fn Way.undo(self, shortlist: Shortlist) -> Shortlist {
  for booking in [@changed, @wanted] {
    if not shortlist.has(booking.lesson.id) { fail Hindrance.removed(booking.lesson.title) }
    if not shortlist.bookings.has(booking) { fail Hindrance.changed(booking.lesson.title) }
  }

  var undone = shortlist
  _ = undone.remove(@wanted.lesson.id)
  _ = undone.remove(@was.lesson.id)

  // The old bookings get their places back as if they'd been removed, and those removals undone.
  var earlier = @before
  wanted_was = earlier.remove(@wanted.lesson.id)
  changed_was = earlier.remove(@was.lesson.id) else panic("it was listed")
  if not undone.put_back(changed_was) { fail Hindrance.no_room(@was.lesson.title) }
  if wanted_was is some(removal) and not undone.put_back(removal) {
    fail Hindrance.no_room(@wanted.lesson.title)
  }

  undone
}
