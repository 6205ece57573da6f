import widgets/toasts
import widgets/tooltips
import ./planner
import ./school/stations
import ./views/choices { Choices }
import ./views/results { Results }
import ./views/shortlist_panel { ShortlistPanel }

view Page() {
  <header class="row">
    <h1>"Lessons That Reach the Station"</h1>
    for name in stations.stations.flat_map(station => station.pupils) {
      <button aria-pressed={planner.pupil == name} on.click={planner.pick_pupil(name)}>
        {name}
      </button>
    }
  </header>
  <main class="desk">
    <Choices/>
    <Results/>
    <ShortlistPanel/>
  </main>
  <toasts.ToastList/>
  <tooltips.Tooltips/>
}
