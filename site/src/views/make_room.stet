// A card's Make room button, and the list of ways that it opens.
import widgets/dialog
import ../planner
import ../rules/calendar { date_text }
import ../rules/delivery { schedule_of }
import ../rules/lesson { Lesson }
import ../rules/room/ways { Way, has_a_way, ways_for }
import ../wording
import ./delay_warning { DelayWarning }

// The dialog is drawn apart from the card, since another tab's save can take that away.
var opened: Lesson? = none

pub view MakeRoomButton(lesson: Lesson) {
  live would_help = planner.want_for(lesson) is some(want) and has_a_way(want)

  if @would_help {
    <button
      class="small outlined"
      aria-label="Make room for {lesson.title}"
      on.click={@opened = lesson}
    >
      "Make room"
    </button>
  }
}

pub view MakeRoomDialog() {
  if @opened is some(lesson) { <Ways lesson={lesson} on.close={@opened = none}/> }
}

view Ways(lesson: Lesson, on.close) {
  live want = planner.want_for(lesson)
  live ways = @want.map(it => ways_for(it)) else []

  fn choose(way: Way) {
    if not planner.replace(planner.station, way.before, way.after) { return }
    planner.offer_to_undo_make_room(way)
    on.close()
    Window.focus("listed-{way.wanted.lesson.id}")
  }

  <dialog.Dialog class="make-room" aria-label="Make room" on.close={on.close()}>
    // The focus starts here, so that a second press of Enter chooses nothing.
    <h2 tabindex="-1" autofocus>"Make room for “{lesson.title}”"</h2>
    <p class="hint" role="status">
      match @ways.size {
        0 if @want is none => "The shortlist has changed, and there's no room to make now."
        0 => "The shortlist has changed, and no single change would make room now."
        count => "{count.with_noun("way")} to get it to {planner.pupil} by {date_text(planner.due)}, by changing one other lesson."
      }
    </p>
    <ul class="ways" tabindex="-1">
      for way in @ways key way.was.lesson.id { <WayRow way={way} on.choose={choose(way)}/> }
    </ul>
    <footer><button on.click={on.close()}>"Close"</button></footer>
  </dialog.Dialog>
}

view WayRow(way: Way, on.choose) {
  // The wanted lesson can delay the changed one, so both are dated from the finished list.
  live changed = schedule_of(way.after, way.changed.lesson.id) else panic("it's on the new list")
  live wanted = schedule_of(way.after, way.wanted.lesson.id) else panic("it's on the new list")

  id: HtmlName = "way-{way.was.lesson.id}"

  <li>
    <div id={id}>
      <p><b>{way.changed.lesson.title}</b> " {wording.gives_way(way.was, @changed)}"</p>
      <p><b>{way.wanted.lesson.title}</b> " {wording.gets_room(@wanted)}"</p>
      <DelayWarning delays={way.delays()}/>
    </div>
    <button
      class="small outlined"
      aria-label="Choose to change {way.was.lesson.title}"
      aria-describedby={id}
      on.click={on.choose()}
    >
      "Choose"
    </button>
  </li>
}
