// A lesson finder for a distance school. The rules are in rules/, the made-up school is in school/,
// and the parts of the page are in views/.
import browser
import widgets/tabs
import widgets/toasts
import widgets/tooltips
import ./planner
import ./views/choices { Choices }
import ./views/class_table { ClassTable }
import ./views/horizon { Horizon }
import ./views/make_room { MakeRoomDialog }
import ./views/notices { Notices }
import ./views/results { NoMatches, Results }
import ./views/shortlist_panel { ShortlistBar, ShortlistPanel }

// A browser doesn't scroll sideways for a control that's partly in view, as on a phone's horizon.
task finish_scrolling_to_focus {
  document.on_keyup(key_up => if key_up.key == "Tab" {
    document.active_element?.scroll_into_view(block: :nearest, inline: :nearest)
  })
}

view Page() {
  <Horizon/>
  <Notices/>
  <main class="desk" class.for-class={planner.scope == :whole_class}>
    <Choices/>
    <div class="lessons">
      <tabs.Tabs
        id="scope"
        aria-label="Show lessons for"
        items={planner.Scope.all}
        selected={planner.scope}
        on.select={planner.pick_scope(value)}
      >
        view label(scope) {
          match scope {
            :one_pupil => "For {planner.pupil}"
            :whole_class => "For the whole class"
          }
        }
      </tabs.Tabs>
      <tabs.Panel id="scope">
        match planner.scope {
          _ if planner.lessons.is_empty() => <NoMatches/>
          :one_pupil => <Results/>
          :whole_class => <ClassTable/>
        }
      </tabs.Panel>
      if planner.scope == :one_pupil { <ShortlistBar/> }
    </div>
    if planner.scope == :one_pupil { <ShortlistPanel/> }
  </main>
  <MakeRoomDialog/>
  <toasts.ToastList/>
  <tooltips.Tooltips/>
}
