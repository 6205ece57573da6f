import widgets/toasts
import widgets/tooltips
import ./views/choices { Choices }
import ./views/horizon { Horizon }
import ./views/results { Results }
import ./views/shortlist_panel { ShortlistPanel }

view Page() {
  <Horizon/>
  <main class="desk">
    <Choices/>
    <Results/>
    <ShortlistPanel/>
  </main>
  <toasts.ToastList/>
  <tooltips.Tooltips/>
}
