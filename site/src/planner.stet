// What the teacher has picked, and what follows from it.
import widgets/toasts
import ./households
import ./rules/booking { Booking }
import ./rules/calendar { Day }
import ./rules/delays { Delay }
import ./rules/delivery
import ./rules/holding { Need }
import ./rules/lesson { Lesson, Topic }
import ./rules/offers { Request }
import ./rules/refusal { Refusal }
import ./rules/room/wanting { Want, want_of }
import ./rules/room/ways { Way }
import ./rules/search { Listing }
import ./rules/shortlist { Shortlist }
import ./school/library
import ./school/stations { Station }
import ./wording

pub type Scope = one_pupil | whole_class

pub var scope = Scope.one_pupil
pub var pupil = "Ruby"
pub var topic: Topic? = :science
pub var typed = ""
pub var due: Day = 8

// The versions that she has picked in place of the richest, by lesson id.
var picks = Map<Text, Size>()
var pointed_lesson: Text? = none

pub live station = stations.home_of(@pupil)
pub live shortlist = households.shortlist_of(@station)
pub live schedules = delivery.schedules(@shortlist)
pub live request = Request { pupils: [@pupil], due: @due }
pub live need = Need { pupil: @pupil, due: @due, household: @station.pupils }
pub live lessons = search.matching(library.lessons, @topic, @typed)

pub live listings =
  @lessons.map(lesson => search.listing(@shortlist, @request, lesson, pick: @picks.get(lesson.id)))

// What would be added for the lesson that has the pointer or the focus.
pub live preview: Booking? = pointed_booking()

fn pointed_booking() -> Booking? {
  listing = try @listings.first_where(listing => listing.lesson.id == @pointed_lesson)
  (try listing.offer(try listing.chosen())).booking
}

pub fn want_for(lesson: Lesson) -> Want? {
  want_of(@shortlist, @need, lesson, @picks.get(lesson.id))
}

pub fn pick_pupil(name: Str) {
  if name != @pupil { @picks.clear() }
  (@pupil, @scope) = (name, :one_pupil)
}

pub fn pick_station(choice: Station) {
  name = if choice.pupils.has(@pupil) { copy @pupil } else { choice.pupils[0] }
  pick_pupil(name)
}

pub fn pick_scope(choice: Scope) { @scope = choice }
pub fn pick_topic(choice: Topic?) { @topic = choice }
pub fn pick_due(day: Day) { @due = day }
pub fn search_for(words: Str) { @typed = words }
pub fn point_at(lesson_id: Text?) { @pointed_lesson = lesson_id }

// The richest that fits is no pick at all, so the card can still switch back or make room.
pub fn pick_version(listing: Listing, position: Size) {
  id = listing.lesson.id
  if position == listing.best() { _ = @picks.swap_remove(id) } else { @picks[id] = position }
}

pub fn add(booking: Booking, told: List<Delay>) {
  @pointed_lesson = none
  tell_of(households.add(home_of(booking), booking, told))
}

pub fn hold(lesson: Lesson) { tell_of(households.hold(@station, lesson, @need)) }

// Makes the change that a dialog showed. Returns false, and says why, if that was out of date.
pub fn replace(home: Station, shown: Shortlist, changed: Shortlist) -> Bool {
  refusal = households.replace(home, shown, changed)
  tell_of(refusal)
  refusal is none
}

pub action remove(lesson_id: Text) {
  overlap if running

  removal = households.remove(@station, lesson_id) else return
  if await offer_undo("Removed “{removal.booking.lesson.title}”.") {
    tell_of(households.undo_remove(home_of(removal.booking), removal))
  }
}

pub action offer_to_undo_make_room(way: Way) {
  overlap if running

  if await offer_undo("Made room for “{way.wanted.lesson.title}”.") {
    tell_of(households.undo_make_room(home_of(way.was), way))
  }
}

// Waits for the toast to go, and returns true if its Undo was pressed.
fn offer_undo(message: Str) -> Bool {
  is_pressed = await toasts.show_with_button(message, "Undo")
  if is_pressed { @pointed_lesson = none }
  is_pressed
}

// The picked station won't do for a booking that was made earlier, since she may have picked
// another since, as while an Undo's toast shows. A booking's pupils all live at one station.
fn home_of(booking: Booking) -> Station { stations.home_of(booking.pupils[0]) }

fn tell_of(refusal: Refusal?) {
  toasts.show(wording.refusal(refusal else return), kind: :warning)
}
