// What the teacher has picked, and what follows from it.
import ./rules/calendar { Day }
import ./rules/lesson { Topic }
import ./rules/offers { Request }
import ./rules/search
import ./rules/shortlist { Shortlist }
import ./school/library
import ./school/stations

pub var pupil = "Ruby"
pub var topic: Topic? = :science
pub var typed = ""
pub var due: Day = 8

pub live station = stations.home_of(@pupil)
pub live shortlist = Shortlist(@station.connection)
pub live request = Request { pupil: @pupil, due: @due }
pub live lessons = search.matching(library.lessons, @topic, @typed)
pub live listings = @lessons.map(lesson => search.listing(@shortlist, @request, lesson))

pub fn pick_pupil(name: Str) { @pupil = name }
pub fn pick_topic(choice: Topic?) { @topic = choice }
pub fn pick_due(day: Day) { @due = day }
pub fn search_for(words: Str) { @typed = words }
