// Finds the listed lessons that a change to the shortlist would make complete later.
import ./calendar { Day }
import ./delivery { Schedule, schedules }
import ./shortlist { Shortlist }

pub data Delay { key lesson_id: Text, title: Text, was: Day, now: Day }

pub fn delays_between(before: Shortlist, after: Shortlist) -> List<Delay> {
  claim has_every_delay(result, before, after, [])
  claim every delay in result { delay.is_true_of(before, after) }

  changed = schedules(after)
  schedules(before).filter_map(was => delay_of(was, changed))
}

fn delay_of(was: Schedule, changed: [Schedule]) -> Delay? {
  lesson = was.booking.lesson
  now = try changed.first_where(other => other.booking.lesson.id == lesson.id)
  if now.complete_on() <= was.complete_on() { return none }
  Delay {
    lesson_id: lesson.id,
    title: lesson.title,
    was: was.complete_on(),
    now: now.complete_on(),
  }
}

// No lesson is complete later without being told of, apart from those whose ids are given.
pub spec fn has_every_delay(
  told: [Delay],
  before: Shortlist,
  after: Shortlist,
  apart_from: [Text],
) -> Bool {
  every was in schedules(before) {
    every now in schedules(after) {
      if was.booking.lesson.id == now.booking.lesson.id and was.complete_on() < now.complete_on() {
        apart_from.has(was.booking.lesson.id) or told.any(delay => delay.describes(was, now))
      }
    }
  }
}

pub spec fn Delay.is_true_of(self, before: Shortlist, after: Shortlist) -> Bool {
  @was < @now
    and (any was in schedules(before) {
      any now in schedules(after) { @describes(was, now) }
    })
}

spec fn Delay.describes(self, was: Schedule, now: Schedule) -> Bool {
  (@lesson_id, @title) == (was.booking.lesson.id, was.booking.lesson.title)
    and @lesson_id == now.booking.lesson.id
    and (@was, @now) == (was.complete_on(), now.complete_on())
}
