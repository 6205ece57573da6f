// How far across the class a lesson can reach by a due date.
import ./delivery { Schedule, schedule_of, schedules }
import ./lesson { Lesson }
import ./offers { Request, any_version_fits, is_richest }
import ./search
import ./shortlist { Shortlist }

// A lesson is `listed_later` if it's on the shortlist, but won't be complete by this due date.
pub type Reach = offered(Schedule) | listed(Schedule) | listed_later(Schedule) | out_of_reach

pub fn reach_of(shortlist: Shortlist, request: Request, lesson: Lesson) -> Reach {
  claim (result is :listed(_) | :listed_later(_)) == shortlist.has(lesson.id)
  claim (result is :offered(_)) == any_version_fits(shortlist, request, lesson)
  claim if result is :offered(offer) {
    any best in 0..lesson.versions.size {
      is_richest(best, shortlist, request, lesson)
        and offer.booking.version == lesson.versions[best]
    }
  }

  claim if result is :offered(offer) { offer.is_exact_if_added_to(shortlist) }

  // A station is only counted as reached if every part is there by the date that was asked about.
  claim if result is :offered(schedule) | :listed(schedule) {
    schedule.booking.lesson.id == lesson.id
      and schedule.deliveries.all(delivery => delivery.day <= request.due)
  }

  // Nor is it said to be late unless a part is. Either way, the dates are the shortlist's own.
  claim if result is :listed_later(schedule) {
    schedule.deliveries.any(delivery => delivery.day > request.due)
  }

  claim if result is :listed(schedule) | :listed_later(schedule) {
    schedule.booking.lesson.id == lesson.id and schedules(shortlist).has(schedule)
  }

  if schedule_of(shortlist, lesson.id) is some(schedule) {
    return if schedule.complete_on() <= request.due {
      :listed(schedule)
    } else {
      :listed_later(schedule)
    }
  }

  listing = search.listing(shortlist, request, lesson)
  :offered(listing.offer(listing.best() else return :out_of_reach) else return :out_of_reach)
}

pub fn Reach.is_in_time(self) -> Bool { self is :offered(_) | :listed(_) }
