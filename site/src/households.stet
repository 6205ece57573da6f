// Every household's shortlist, which is saved in the browser. Each change is made to the newest
// saved copy, so two tabs can't spend the same allowance twice.
import storage
import ./rules/booking { Booking }
import ./rules/connection { Connection }
import ./rules/delays { Delay, delays_between }
import ./rules/holding { Need }
import ./rules/lesson { Lesson }
import ./rules/rebooking { rebook }
import ./rules/refusal { Refusal, refusal_of }
import ./rules/room/undoing
import ./rules/room/ways { Way }
import ./rules/shortlist { Removal, Shortlist }
import ./school/saved { Saved }
import ./school/stations { Station }

// Earlier builds only know this copy. It stands in until there's something in `store`, and is kept
// up to date in case of a rollback.
live fallback = storage.slot("station-lessons", Saved(), shows_notice: false)

// Only this area outlasts a crash.
live store = storage.slot("station-lessons", @fallback.value, area: :unsent)

pub live is_unreadable = (@store.is_unreadable or @fallback.is_unreadable)
  and @store.found is none
  and @fallback.found is none

fn change<R: Owned>(make_change: pure fn(edit Saved) -> R) -> R {
  outcome = @store.change(make_change)

  // The slots share a name, so saving the second would take down the notice that the first failed.
  if not @store.has_failed { @fallback.set(@store.value) }
  outcome
}

pub fn shortlist_of(station: Station) -> Shortlist { @store.value.shortlist(station) }

pub fn notices_for(station: Station) -> List<Text> { @store.value.notices(station) }

pub fn dismiss_notices(station: Station) { change(saved => saved.dismiss_notices(station)) }

pub fn has_note_changed(station: Station) -> Bool { @store.value.has_note_changed(station) }

pub fn remember_note(station: Station, text: Text) {
  change(saved => saved.set_sent_note(station, text))
}

pub fn forget_note(station: Station) { change(saved => saved.set_sent_note(station, none)) }

pub fn reconnect(station: Station, connection: Connection) {
  change(saved => saved.keep(station, rebook(saved.shortlist(station).bookings, connection)))
}

pub fn remove(station: Station, lesson_id: Str) -> Removal? {
  change(saved => {
    var shortlist = saved.shortlist(station)
    removed = shortlist.remove(lesson_id)
    saved.keep(station, shortlist)
    removed
  })
}

// Every change that can be refused goes through this. It saves what `changed` makes of the newest
// shortlist, or else returns the refusal that it fails with.
fn attempt(station: Station, changed: pure fn(Shortlist) -> Shortlist fails Refusal) -> Refusal? {
  change(saved => {
    after = changed(saved.shortlist(station)) catch refusal { return some(refusal) }
    saved.keep(station, after)
    none
  })
}

// `told` has the delays that the card showed, which another tab's save can have put out of date.
pub fn add(station: Station, booking: Booking, told: List<Delay>) -> Refusal? {
  attempt(station, before => {
    var after = before
    if not after.add(booking) { fail refusal_of(before, booking) }
    if not delays_between(before, after).all(delay => told.has(delay)) { fail Refusal.out_of_date }
    after
  })
}

pub fn hold(station: Station, lesson: Lesson, need: Need) -> Refusal? {
  attempt(station, before => {
    holding.hold(before, lesson.id, need) else fail Refusal.out_of_reach(lesson.title, need)
  })
}

// Saves a change that was worked out from `shown`, if that's still what's saved.
pub fn replace(station: Station, shown: Shortlist, changed: Shortlist) -> Refusal? {
  attempt(station, before => {
    if before != shown { fail Refusal.out_of_date }
    changed
  })
}

pub fn undo_remove(station: Station, removal: Removal) -> Refusal? {
  attempt(station, before => {
    var after = before
    if not after.put_back(removal) { fail refusal_of(before, removal.booking) }
    after
  })
}

pub fn undo_make_room(station: Station, way: Way) -> Refusal? {
  attempt(station, before => {
    undoing.undo(way, before) catch hindrance { fail Refusal.cannot_undo(hindrance) }
  })
}
