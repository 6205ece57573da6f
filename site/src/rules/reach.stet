// How far across the class a lesson can reach by a due date.
import ./delivery { Schedule, schedule_of }
import ./lesson { Lesson }
import ./offers { Request }
import ./search
import ./shortlist { Shortlist }

// A lesson is `listed_later` if it's on the shortlist, but won't be complete by this due date.
pub type Reach = offered(Schedule) | listed(Schedule) | listed_later(Schedule) | out_of_reach

pub fn reach_of(shortlist: Shortlist, request: Request, lesson: Lesson) -> Reach {
  if schedule_of(shortlist, lesson.id) is some(schedule) {
    return if schedule.complete_on() <= request.due {
      :listed(schedule)
    } else {
      :listed_later(schedule)
    }
  }

  listing = search.listing(shortlist, request, lesson)
  :offered(listing.offer(listing.best() else return :out_of_reach) else return :out_of_reach)
}

pub fn Reach.is_in_time(self) -> Bool { self is :offered(_) | :listed(_) }
