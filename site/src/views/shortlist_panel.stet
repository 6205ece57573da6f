// The household's shortlist, and what it leaves of the allowance and the listening time.
import icons { Icon }
import ../households
import ../planner
import ../rules/booking { Booking }
import ../rules/calendar { date_text }
import ../rules/delivery { Schedule }
import ../wording
import ./change_dialog { ChangeDialog }
import ./connection_dialog { ConnectionDialog }
import ./month_chart { MonthChart }
import ./note_dialog { NoteDialog }
import ./symbols { ChannelIcons }

pub view ShortlistPanel() {
  var is_editing = false
  var is_reading_note = false
  var changing: Booking? = none

  <aside class="panel" id="shortlist" aria-label="Shortlist">
    <div class="contents">
      <header>
        <h2>"Shortlist for {planner.station.name}"</h2>
        if planner.station.pupils.size > 1 {
          <p class="hint">
            "{wording.names(planner.station.pupils)} share this list, the data and the radio."
          </p>
        }
      </header>
      <MonthChart/>
      <ul class="entries" tabindex="-1">
        for schedule in planner.schedules key schedule.booking.lesson.id {
          <Entry schedule={schedule} on.change={@changing = schedule.booking}/>
        }
      </ul>
      if planner.schedules.is_empty() {
        <p class="nothing">
          "Nothing yet. Each lesson that you add leaves less room for the rest."
        </p>
      }
    </div>
    <footer tabindex="-1">
      if households.has_note_changed(planner.station) { <NoteChanged/> }
      <button class="small" on.click={@is_editing = true}>
        <Icon name={icons.settings_2}/>"Change connection"
      </button>
      <button
        class="small primary"
        disabled={planner.schedules.is_empty()}
        on.click={@is_reading_note = true}
      >
        <Icon name={icons.scroll_text}/>"Note for the family"
      </button>
    </footer>
  </aside>
  if @is_reading_note {
    <NoteDialog
      station={planner.station}
      shortlist={planner.shortlist}
      on.close={@is_reading_note = false}
    />
  }
  if @changing is some(booking) {
    <ChangeDialog
      station={planner.station}
      shortlist={planner.shortlist}
      opened={booking}
      on.close={@changing = none}
    />
  }
  if @is_editing {
    <ConnectionDialog
      station={planner.station}
      shortlist={planner.shortlist}
      on.close={@is_editing = false}
    />
  }
}

view NoteChanged() {
  <div class="alert warning" role="alert">
    <p>"The family's note has changed since you printed or copied it."</p>
    <button
      class="small"
      aria-label="Dismiss the warning about the note"
      on.click={households.forget_note(planner.station)}
    >
      "Dismiss"
    </button>
  </div>
}

// On a narrow screen the shortlist is below the lessons, so this stays in view and leads to it.
pub view ShortlistBar() {
  <button class="bar primary" on.click={Window.scroll_into_view("shortlist")}>
    <span>"Shortlist ({planner.schedules.size})"</span>
    if planner.shortlist.connection.has_satellite() {
      " " <small>"{wording.megabytes(planner.shortlist.spare_megabytes(planner.due))} free"</small>
    }
    <Icon name={icons.arrow_down}/>
  </button>
}

view Entry(schedule: Schedule, on.change) {
  booking = schedule.booking

  <li>
    <div>
      <b>{booking.lesson.title}</b>
      <small class="what">
        <ChannelIcons schedule={schedule}/>
        "{wording.version_name(booking.version)} for {wording.names(booking.pupils)} · {wording.cost(booking.version)}"
      </small>
      <small class="when">
        "Complete {date_text(schedule.complete_on())} · due {date_text(booking.due)}"
      </small>
    </div>
    <button class="ghost small" aria-label="Change {booking.lesson.title}" on.click={on.change()}>
      "Change"
    </button>
    <button
      class="ghost icon small"
      aria-label="Remove {booking.lesson.title}"
      on.click={planner.remove(booking.lesson.id)}
    >
      <Icon name={icons.x}/>
    </button>
  </li>
}
