// The lessons that match the search, split into those that can arrive in time and the rest.
import ../planner
import ../rules/calendar { date_text }
import ./lesson_card { ListedCard, MissedCard, OfferCard }

pub view Results() {
  live missed = planner.listings.filter(
    listing => listing.best() is none and not planner.shortlist.has(listing.lesson.id)
  )

  <div class="results">
    <h2 role="status">{headline()}</h2>
    <ul class="offered" tabindex="-1">
      for listing in planner.listings key listing.lesson.id {
        if planner.schedules.first_where(found => found.booking.lesson.id == listing.lesson.id)
            is some(schedule) {
          <ListedCard schedule={schedule}/>
        } else if listing.best() is not none {
          <OfferCard listing={listing}/>
        }
      }
    </ul>
    if not @missed.is_empty() {
      <h2 class="missed-heading">"{@missed.size} can't arrive in time"</h2>
      <ul class="missed" tabindex="-1">
        for listing in @missed key listing.lesson.id { <MissedCard listing={listing}/> }
      </ul>
    }
  </div>
}

fn headline() -> Text {
  count = planner.listings.count(listing => listing.best() is not none)
  more = if planner.lessons.any(lesson => planner.shortlist.has(lesson.id)) { "more " } else { "" }
  lessons = if count == 0 { "No {more}lessons" } else { count.with_noun("{more}lesson") }
  "{lessons} can reach {planner.pupil} by {date_text(planner.due)}"
}

pub view NoMatches() {
  <div class="empty">
    <p>"No lessons here match “{planner.typed.trim()}”."</p>
    <button on.click={planner.search_for("")}>"Clear the search"</button>
  </div>
}
