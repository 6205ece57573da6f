// The lessons that match the search, split into those that can arrive in time and the rest.
import ../planner
import ../rules/calendar { date_text }
import ./lesson_card { MissedCard, OfferCard }

pub view Results() {
  live offered = planner.listings.filter(listing => listing.best() is not none)
  live missed = planner.listings.filter(listing => listing.best() is none)

  <div class="results">
    if planner.lessons.is_empty() {
      <div class="empty">
        <p>"No lessons here match “{planner.typed.trim()}”."</p>
        <button on.click={planner.search_for("")}>"Clear the search"</button>
      </div>
      return
    }

    <h2 role="status">
      "{@offered.size.with_noun("lesson")} can reach {planner.pupil} by {date_text(planner.due)}"
    </h2>
    <ul class="offered">
      for listing in @offered key (planner.pupil, listing.lesson.id) {
        <OfferCard listing={listing}/>
      }
    </ul>
    if not @missed.is_empty() {
      <h2 class="missed-heading">"{@missed.size} can't arrive in time"</h2>
      <ul class="missed">
        for listing in @missed key listing.lesson.id { <MissedCard listing={listing}/> }
      </ul>
    }
  </div>
}
