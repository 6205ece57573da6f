// What the teacher has picked, and what follows from it.
import widgets/toasts
import ./households
import ./rules/booking { Booking }
import ./rules/calendar { Day }
import ./rules/delivery
import ./rules/lesson { Topic }
import ./rules/offers { Request }
import ./rules/search
import ./school/library
import ./school/stations

pub var pupil = "Ruby"
pub var topic: Topic? = :science
pub var typed = ""
pub var due: Day = 8

pub live station = stations.home_of(@pupil)
pub live shortlist = households.shortlist_of(@station)
pub live schedules = delivery.schedules(@shortlist)
pub live request = Request { pupil: @pupil, due: @due }
pub live lessons = search.matching(library.lessons, @topic, @typed)
pub live listings = @lessons.map(lesson => search.listing(@shortlist, @request, lesson))

pub fn pick_pupil(name: Str) { @pupil = name }
pub fn pick_topic(choice: Topic?) { @topic = choice }
pub fn pick_due(day: Day) { @due = day }
pub fn search_for(words: Str) { @typed = words }

pub fn add(booking: Booking) {
  if not households.add(stations.home_of(booking.pupil), booking) {
    toasts.show("“{booking.lesson.title}” no longer fits on the shortlist.", kind: :warning)
  }
}

pub action remove(lesson_id: Text) {
  overlap if running

  booking = households.remove(@station, lesson_id) else return
  if await toasts.show_with_button("Removed “{booking.lesson.title}”.", "Undo") { add(booking) }
}
