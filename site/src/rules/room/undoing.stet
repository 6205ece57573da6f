// Undoes a way to make room, on a shortlist that may have changed since.
import ../booking { Booking }
import ../shortlist { Shortlist, fewer_leave_more_room, fits_beside }
import ./ways { Way, bystanders }

// What stops an Undo, with the title of the lesson that it's about.
pub type Hindrance = removed(title: Text) | changed(title: Text) | no_room(title: Text)

// Gives the shortlist with both lessons as they were before this way was taken.
pub fn undo(way: Way, shortlist: Shortlist) -> Shortlist {
  spec others = bystanders(shortlist, way.was, way.wanted.lesson)

  // If nothing else has changed, it gives the very list that there was.
  claim if shortlist == way.after { succeeds and result == way.before }

  // It's refused if either lesson has been changed or removed.
  claim if succeeds {
    shortlist.bookings.has(way.changed) and shortlist.bookings.has(way.wanted)
  }

  // Otherwise it's only refused if the old bookings no longer fit.
  claim if shortlist.bookings.has(way.changed) and shortlist.bookings.has(way.wanted) and fails {
    not fits_beside(others, shortlist.connection, way.was)
      or (any listed in way.before.bookings {
        listed.lesson.id == way.wanted.lesson.id
          and not fits_beside(others + [way.was], shortlist.connection, listed)
      })
  }

  // Both lessons are as they were, which for the wanted one may be unlisted, and no other changes.
  claim if succeeds {
    result.connection == shortlist.connection
      and result.bookings.has(way.was)
      and bystanders(result, way.was, way.wanted.lesson) == others
      and (every booking: Booking {
        if booking.lesson.id == way.wanted.lesson.id {
          result.bookings.has(booking) == way.before.bookings.has(booking)
        }
      })
  }

  for booking in [way.changed, way.wanted] {
    if not shortlist.has(booking.lesson.id) { fail Hindrance.removed(booking.lesson.title) }
    if not shortlist.bookings.has(booking) { fail Hindrance.changed(booking.lesson.title) }
  }

  var undone = shortlist
  _ = undone.remove(way.wanted.lesson.id)
  _ = undone.remove(way.was.lesson.id)

  // The old bookings get their places back as if they'd been removed, and those removals undone.
  var earlier = way.before
  wanted_was = earlier.remove(way.wanted.lesson.id)
  spec between = earlier
  prove if wanted_was is none { between.bookings == way.before.bookings }
  changed_was = earlier.remove(way.was.lesson.id) else panic("it was listed")
  prove changed_was.booking == way.was
  prove if shortlist == way.after { undone == earlier }
  if not undone.put_back(changed_was) { fail Hindrance.no_room(way.was.lesson.title) }
  prove every other in undone.bookings { other == way.was or others.has(other) }
  proof filter_all(undone.bookings, other => other.lesson.id != way.wanted.lesson.id)
  prove bystanders(undone, way.was, way.wanted.lesson) == others
  proof fewer_leave_more_room(undone, others + [way.was])
  if wanted_was is some(removal) and not undone.put_back(removal) {
    fail Hindrance.no_room(way.wanted.lesson.title)
  }

  undone
}
