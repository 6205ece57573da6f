// Every household's shortlist, which is saved in the browser. Each change is made to the newest
// saved copy, so two tabs can't spend the same allowance twice.
import storage
import ./rules/booking { Booking }
import ./rules/connection { Connection }
import ./rules/rebooking { rebook }
import ./rules/shortlist { Shortlist }
import ./school/saved { Saved }
import ./school/stations { Station }

live store = storage.slot("station-lessons", Saved())
pub live is_unreadable = @store.is_unreadable

pub fn shortlist_of(station: Station) -> Shortlist { @store.value.shortlist(station) }

pub fn notices_for(station: Station) -> List<Text> { @store.value.notices(station) }

pub fn dismiss_notices(station: Station) { @store.change(saved => saved.dismiss_notices(station)) }

// Returns false if the booking no longer fits.
pub fn add(station: Station, booking: Booking) -> Bool {
  @store.change(saved => {
    var shortlist = saved.shortlist(station)
    is_added = shortlist.add(booking)
    saved.keep(station, shortlist)
    is_added
  })
}

pub fn remove(station: Station, lesson_id: Str) -> Booking? {
  @store.change(saved => {
    var shortlist = saved.shortlist(station)
    removed = shortlist.remove(lesson_id)
    saved.keep(station, shortlist)
    removed
  })
}

pub fn reconnect(station: Station, connection: Connection) {
  @store.change(saved => saved.keep(station, rebook(saved.shortlist(station).bookings, connection)))
}
