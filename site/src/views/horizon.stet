// The top of the page, where the class's stations stand along the horizon and a pupil is picked.
import ../households
import ../planner
import ../school/stations { Station, stations }
import ./homestead { Homestead }

pub view Horizon() {
  <header class="horizon">
    <svg class="ranges" viewBox="0 0 1400 70" preserveAspectRatio="none" aria-hidden="true">
      <path
        class="far"
        d="M0 70V52l160 6 200-10 90-8 30-22h150l26 20 140 8 120-16 40-20h120l22 18 130 14 70-14h60l42 12v30z"
      />
      <path class="near" d="M0 70V62q180-8 340-2t330-10 340 2 390-6v24z"/>
    </svg>
    <div class="scene">
      <div class="title">
        <hgroup>
          <h1>"Lessons That Reach the Station"</h1>
          <p>
            "Find the version of each lesson that a child can really receive, by download, radio or mail plane, before it's needed."
          </p>
        </hgroup>
        <p class="prompt">
          "It's Sunday 31 January, the night before term. " <b>"Who are you planning for?"</b>
        </p>
      </div>
      <ul aria-label="Stations">
        for i, station in stations {
          <StationStop station={station} has_windmill={i % 2 == 1}/>
        }
      </ul>
    </div>
  </header>
}

view StationStop(station: Station, has_windmill: Bool) {
  live shortlist = households.shortlist_of(station)
  live is_picked = planner.station.id == station.id

  <li class.picked={@is_picked} data-station={station.id}>
    // The buttons below do the same for the keyboard.
    <div class="drawing" role="presentation" on.click={planner.pick_station(station)}>
      <Homestead
        connection={@shortlist.connection}
        is_picked={@is_picked}
        has_windmill={has_windmill}
      />
    </div>
    <div class="ground">
      <div class="pupils">
        for name in station.pupils {
          <button aria-pressed={planner.pupil == name} on.click={planner.pick_pupil(name)}>
            {name}
          </button>
        }
      </div>
      <b>{station.name}</b>
      <small>
        "{station.kilometres} km out"
        if not @shortlist.bookings.is_empty() { " · {@shortlist.bookings.size} shortlisted" }
      </small>
    </div>
  </li>
}
