// What the teacher has picked, and what follows from it.
import widgets/toasts
import ./households
import ./rules/booking { Booking }
import ./rules/calendar { Day }
import ./rules/delays { Delay }
import ./rules/delivery
import ./rules/holding { Need }
import ./rules/lesson { Lesson, Topic }
import ./rules/offers { Request }
import ./rules/room/wanting { Want, want_of }
import ./rules/room/ways { Way }
import ./rules/search { Listing }
import ./rules/shortlist { Shortlist }
import ./school/library
import ./school/stations { Station }
import ./wording

pub type Scope = one_pupil | whole_class

pub var scope = Scope.one_pupil
pub var pupil = "Ruby"
pub var topic: Topic? = :science
pub var typed = ""
pub var due: Day = 8

// The versions that she has picked in place of the richest, by lesson id.
var picks = Map<Text, Size>()
var pointed_lesson: Text? = none

pub live station = stations.home_of(@pupil)
pub live shortlist = households.shortlist_of(@station)
pub live schedules = delivery.schedules(@shortlist)
pub live request = Request { pupils: [@pupil], due: @due }
pub live need = Need { pupil: @pupil, due: @due, household: @station.pupils }
pub live lessons = search.matching(library.lessons, @topic, @typed)

pub live listings =
  @lessons.map(lesson => search.listing(@shortlist, @request, lesson, pick: @picks.get(lesson.id)))

// What would be added for the lesson that has the pointer or the focus.
pub live preview: Booking? = pointed_booking()

fn pointed_booking() -> Booking? {
  listing = try @listings.first_where(listing => listing.lesson.id == @pointed_lesson)
  (try listing.offer(try listing.chosen())).booking
}

pub fn want_for(lesson: Lesson) -> Want? {
  want_of(@shortlist, @need, lesson, @picks.get(lesson.id))
}

pub fn pick_pupil(name: Str) {
  if name != @pupil { @picks.clear() }
  (@pupil, @scope) = (name, :one_pupil)
}

pub fn pick_station(choice: Station) {
  name = if choice.pupils.has(@pupil) { copy @pupil } else { choice.pupils[0] }
  pick_pupil(name)
}

pub fn pick_scope(choice: Scope) { @scope = choice }
pub fn pick_topic(choice: Topic?) { @topic = choice }
pub fn pick_due(day: Day) { @due = day }
pub fn search_for(words: Str) { @typed = words }
pub fn point_at(lesson_id: Text?) { @pointed_lesson = lesson_id }

// The richest that fits is no pick at all, so the card can still switch back or make room.
pub fn pick_version(listing: Listing, position: Size) {
  id = listing.lesson.id
  if position == listing.best() { _ = @picks.swap_remove(id) } else { @picks[id] = position }
}

pub fn add(booking: Booking, told: List<Delay>) {
  @pointed_lesson = none
  match households.add(stations.home_of(booking.pupils[0]), booking, told) {
    :added => {}
    :no_longer_fits => show_refusal(booking)
    :untold_delay => show_out_of_date()
  }
}

pub fn hold(lesson: Lesson) {
  if not households.hold(@station, lesson.id, @need) {
    toasts.show("“{lesson.title}” {wording.out_of_reach(@need)}.", kind: :warning)
  }
}

// Makes the change that a dialog showed. Returns false, and says why, if that was out of date.
pub fn replace(home: Station, shown: Shortlist, changed: Shortlist) -> Bool {
  is_saved = households.replace(home, shown, changed)
  if not is_saved { show_out_of_date() }
  is_saved
}

pub action remove(lesson_id: Text) {
  overlap if running

  removal = households.remove(@station, lesson_id) else return
  booking = removal.booking
  if not await toasts.show_with_button("Removed “{booking.lesson.title}”.", "Undo") { return }
  @pointed_lesson = none
  if not households.put_back(stations.home_of(booking.pupils[0]), removal) { show_refusal(booking) }
}

pub action offer_undo(way: Way) {
  overlap if running

  message = "Made room for “{way.wanted.lesson.title}”."
  if not await toasts.show_with_button(message, "Undo") { return }
  @pointed_lesson = none
  if households.undo(stations.home_of(way.was.pupils[0]), way) is some(hindrance) {
    toasts.show(wording.hindrance(hindrance), kind: :warning)
  }
}

fn show_refusal(booking: Booking) {
  reason = households.shortlist_of(stations.home_of(booking.pupils[0])).refusal_of(booking)
  toasts.show(wording.refusal(booking, reason), kind: :warning)
}

fn show_out_of_date() {
  toasts.show(
    "That wasn't saved, since another tab has just changed the shortlist.",
    kind: :warning,
  )
}
