// Tells the teacher what became of saved lessons that couldn't be loaded as they were, and which
// came off when a connection changed. It covers every station, whichever pupil she has picked.
import ../households
import ../school/stations { Station, stations }

pub view Notices() {
  <div class="notices">
    if households.is_unreadable {
      <p class="alert warning" role="alert">
        "The saved shortlists couldn't be read, so they've all been started again."
      </p>
    }
    for station in stations { <StationNotices station={station}/> }
  </div>
}

view StationNotices(station: Station) {
  live notices = households.notices_for(station)

  if not @notices.is_empty() {
    <div class="alert warning" role="alert">
      <div>
        <b>"The saved shortlist for {station.name} has changed"</b>
        <ul>
          for i, notice in @notices key i { <li>{notice}</li> }
        </ul>
        <p>"The family may have the old note, so let them know."</p>
      </div>
      <button
        class="small"
        aria-label="Dismiss the notice for {station.name}"
        on.click={households.dismiss_notices(station)}
      >
        "Dismiss"
      </button>
    </div>
  }
}
