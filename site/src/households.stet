// Every household's shortlist, which is saved in the browser. Each change is made to the newest
// saved copy, so two tabs can't spend the same allowance twice.
import storage
import ./rules/booking { Booking }
import ./rules/connection { Connection }
import ./rules/delays { Delay, delays_between }
import ./rules/holding { Need }
import ./rules/rebooking { rebook }
import ./rules/room/undoing { Hindrance }
import ./rules/room/ways { Way }
import ./rules/shortlist { Removal, Shortlist }
import ./school/saved { Saved }
import ./school/stations { Station }

// Earlier builds only know this copy. It stands in until there's something in `store`, and is kept
// up to date in case of a rollback.
live fallback = storage.slot("station-lessons", Saved(), shows_notice: false)

// Only this area outlasts a crash.
live store = storage.slot("station-lessons", @fallback.value, area: :unsent)

pub live is_unreadable = (@store.is_unreadable or @fallback.is_unreadable)
  and @store.found is none
  and @fallback.found is none

fn change<R: Owned>(make_change: pure fn(edit Saved) -> R) -> R {
  outcome = @store.change(make_change)

  // The slots share a name, so saving the second would take down the notice that the first failed.
  if not @store.has_failed { @fallback.set(@store.value) }
  outcome
}

pub fn shortlist_of(station: Station) -> Shortlist { @store.value.shortlist(station) }

pub fn notices_for(station: Station) -> List<Text> { @store.value.notices(station) }

pub fn dismiss_notices(station: Station) { change(saved => saved.dismiss_notices(station)) }

pub fn has_note_changed(station: Station) -> Bool { @store.value.has_note_changed(station) }

pub fn remember_note(station: Station, text: Text) {
  change(saved => saved.set_sent_note(station, text))
}

pub fn forget_note(station: Station) { change(saved => saved.set_sent_note(station, none)) }

pub type Addition = added | no_longer_fits | untold_delay

// `told` has the delays that the card showed, which another tab's save can have put out of date.
pub fn add(station: Station, booking: Booking, told: List<Delay>) -> Addition {
  change(saved => {
    before = saved.shortlist(station)
    var after = copy before
    if not after.add(booking) { return Addition.no_longer_fits }
    if not delays_between(before, after).all(delay => told.has(delay)) { return :untold_delay }
    saved.keep(station, after)
    :added
  })
}

// Returns false if the lesson can no longer come in time, or has come off.
pub fn hold(station: Station, lesson_id: Str, need: Need) -> Bool {
  change(saved => {
    held = holding.hold(saved.shortlist(station), lesson_id, need) else return false
    saved.keep(station, held)
    true
  })
}

pub fn remove(station: Station, lesson_id: Str) -> Removal? {
  change(saved => {
    var shortlist = saved.shortlist(station)
    removed = shortlist.remove(lesson_id)
    saved.keep(station, shortlist)
    removed
  })
}

// Returns false if the booking no longer fits.
pub fn put_back(station: Station, removal: Removal) -> Bool {
  change(saved => {
    var shortlist = saved.shortlist(station)
    is_back = shortlist.put_back(removal)
    saved.keep(station, shortlist)
    is_back
  })
}

pub fn reconnect(station: Station, connection: Connection) {
  change(saved => saved.keep(station, rebook(saved.shortlist(station).bookings, connection)))
}

// Saves a change that was worked out from `shown`. Returns false if that's no longer what's saved.
pub fn replace(station: Station, shown: Shortlist, changed: Shortlist) -> Bool {
  change(saved => {
    if saved.shortlist(station) != shown { return false }
    saved.keep(station, changed)
    true
  })
}

// Returns what stops it, if the way can no longer be undone.
pub fn undo(station: Station, way: Way) -> Hindrance? {
  change(saved => {
    undone = undoing.undo(way, saved.shortlist(station)) catch hindrance { return some(hindrance) }
    saved.keep(station, undone)
    none
  })
}
