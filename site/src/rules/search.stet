// Searches the library for one pupil, and works out what adding a lesson would do to the others.
import text_search
import unicode
import ./booking { Booking }
import ./delays { Delay, delays_between, has_every_delay }
import ./delivery { Schedule }
import ./lesson { Lesson, Topic }
import ./offers { Outcome, Request, any_version_fits, best_version, consider, fits, is_richest }
import ./shortlist { Shortlist, can_take, is_added_last_for_its_day }

// With no topic, every topic matches.
pub fn matching(lessons: [Lesson], topic: Topic?, typed: Str) -> List<Lesson> {
  words = unicode.words(typed).map(word => unicode.trim_where(word, is_quote_mark))
  lessons.filter(lesson => {
    about = "{lesson.title} {lesson.summary}"
    (topic is none or topic == lesson.topic)
      and words.all(word => text_search.contains(about, word))
  })
}

fn is_quote_mark(c: Char) -> Bool { c is '"' | '\'' | '“' | '”' | '‘' | '’' }

pub data Listing {
  lesson: Lesson,
  // There's one for each version.
  outcomes: List<Outcome>,
  // The version that the teacher has picked in place of the richest.
  pick: Size?,
  // The version that the card would select if nothing were on the shortlist.
  unhindered: Size?,
}

// A pick stands for as long as it fits, and otherwise gives way to the richest version that does.
pub spec fn is_choice(
  choice: Size?,
  pick: Size?,
  shortlist: Shortlist,
  request: Request,
  lesson: Lesson,
) -> Bool {
  if pick is some(at)
      and lesson.versions.get(at) is some(version)
      and fits(shortlist, request, lesson, version) {
    choice == pick
  } else {
    is_richest(choice, shortlist, request, lesson)
  }
}

// What a card would select, without working out every version.
pub fn choose(shortlist: Shortlist, request: Request, lesson: Lesson, pick: Size?) -> Size? {
  claim is_choice(result, pick, shortlist, request, lesson)

  if pick is some(at) and lesson.versions.get(at) is some(version) {
    if consider(shortlist, request, lesson, version) is :offered(_) { return pick }
  }

  best_version(shortlist, request, lesson)
}

pub fn listing(
  shortlist: Shortlist,
  request: Request,
  lesson: Lesson,
  pick: Size? = none,
) -> Listing {
  claim result.lesson == lesson and result.pick == pick
  claim result.outcomes.size == lesson.versions.size

  claim is_choice(result.chosen(), pick, shortlist, request, lesson)
  claim is_choice(result.unhindered, pick, Shortlist(shortlist.connection), request, lesson)

  claim every position, outcome in result.outcomes {
    if outcome is :blocked(obstacle) {
      obstacle.is_true_of(shortlist, lesson, lesson.versions[position], request.due)
    }
  }

  // A card knows the richest version that fits, and each of its choices books what it names.
  claim is_richest(result.best(), shortlist, request, lesson)
  claim every position, version in lesson.versions {
    if result.offer(position) is some(offer) {
      offer.booking == Booking {
        pupils: request.pupils,
        lesson,
        version,
        due: request.due,
        sessions: offer.booking.sessions,
      }
        and can_take(shortlist, offer.booking)
        and offer.is_exact_if_added_to(shortlist)
    } else {
      not fits(shortlist, request, lesson, version)
    }
  }

  Listing {
    lesson,
    outcomes: lesson.versions.map(version => consider(shortlist, request, lesson, version)),
    pick,
    unhindered: choose(Shortlist(shortlist.connection), request, lesson, pick),
  }
}

pub fn Listing.best(self) -> Size? { @outcomes.find_where(outcome => outcome is :offered(_)) }

pub fn Listing.offer(self, position: Size) -> Schedule? {
  if @outcomes.get(position) is some(:offered(offer)) { offer } else { none }
}

// The version that the card selects.
pub fn Listing.chosen(self) -> Size? {
  if @pick is some(pick) and @offer(pick) is not none { return pick }
  @best()
}

// Whether the shortlist has taken the room for the version that the card would have selected.
pub fn Listing.is_squeezed(self) -> Bool { @chosen() != @unhindered }

pub fn count_offered(shortlist: Shortlist, request: Request, lessons: [Lesson]) -> Int {
  claim result == lessons.count(lesson => any_version_fits(shortlist, request, lesson))

  lessons.count(lesson => best_version(shortlist, request, lesson) is not none)
}

// The lessons that a booking would affect.
pub data KnockOn {
  // These are titles from the search. One that would lose its pick for a lighter version is only in
  // `lighter`.
  lighter: List<Text> = [],
  losing_pick: List<Text> = [],
  dropped: List<Text> = [],
  // These are on the shortlist, whether or not they're in the search.
  delays: List<Delay> = [],
}

pub fn knock_on(shortlist: Shortlist, booking: Booking, listings: [Listing]) -> KnockOn {
  // It has just the listed lessons that would be complete later, with their dates.
  claim every added: Shortlist {
    if can_take(shortlist, booking)
        and added.connection == shortlist.connection
        and is_added_last_for_its_day(shortlist.bookings, booking, added.bookings) {
      has_every_delay(result.delays, shortlist, added, [])
        and (every delay in result.delays { delay.is_true_of(shortlist, added) })
    }
  }

  var after = shortlist
  if not after.add(booking) { return KnockOn {} }

  var found = KnockOn { delays: delays_between(shortlist, after) }
  request = Request { pupils: booking.pupils, due: booking.due }
  for other in listings {
    if other.lesson.id == booking.lesson.id { continue }
    before = other.chosen() else continue
    match choose(after, request, other.lesson, other.pick) {
      none => found.dropped.push(other.lesson.title)
      some(now) if now > before => found.lighter.push(other.lesson.title)
      some(now) => if now < before { found.losing_pick.push(other.lesson.title) }
    }
  }

  found
}
