// Changes the due date, the pupils or the version of one lesson on the shortlist.
import widgets/dialog
import ../planner
import ../rules/booking { Booking, Pupils }
import ../rules/calendar { Day, date_text, last_day }
import ../rules/offers { Request }
import ../rules/revising { Revision, revise }
import ../rules/shortlist { Shortlist }
import ../school/stations { Station }
import ../wording
import ./journey { Journey }
import ./version_choices { VersionChoices }

pub view ChangeDialog(station: Station, shortlist: Shortlist, opened: Booking, on.close) {
  var due: Day = opened.due
  var named: List<Text> = opened.pupils
  var version = opened.version
  var last_saved = opened

  live place = shortlist.place_of(opened.lesson.id)
  live listed = @place.map(place => shortlist.bookings[place])
  live revisions = revise_each_version()

  fn revise_each_version() -> List<Revision> {
    at = @place else return []

    // The versions still show their dates while nobody is named.
    request = Request { pupils: Pupils.of(@named) else copy opened.pupils, due: @due }
    opened.lesson.versions.map(choice => revise(shortlist, at, request, choice))
  }

  // What she hasn't changed follows what another tab saves, or her save would undo that.
  task follow_other_tabs {
    restart on @listed

    (was, now) = (@last_saved, @listed else return)
    if @due == was.due { @due = now.due }
    if @version == was.version { @version = now.version }
    @named = station.pupils.filter(pupil => {
      is_edited = @named.has(pupil) != was.pupils.has(pupil)
      if is_edited { @named.has(pupil) } else { now.pupils.has(pupil) }
    })

    @last_saved = now
  }

  fn set_named(pupil: Str, is_named: Bool) {
    @named = station.pupils.filter(name => if name == pupil { is_named } else { @named.has(name) })
  }

  fn save(revision: Revision) {
    :fits(revised) = revision else return
    if planner.replace(station, shortlist, revised) { on.close() }
  }

  lesson = opened.lesson

  <dialog.Dialog class="change" aria-label="Change {lesson.title}" on.close={on.close()}>
    <h2>"Change “{lesson.title}”"</h2>
    if @place is some(place) {
      outcomes = @revisions.map(revision => revision.outcome_for(lesson.id))
      selected = lesson.versions.find(@version) else panic("it's one of the lesson's")
      can_save = not @named.is_empty() and outcomes[selected] is :offered(_)

      <form on.submit={if can_save { save(@revisions[selected]) }}>
        <div class="fields">
          <label>
            "Due"
            <select value={edit @due}>
              for day in 1..=last_day { <option value="{day}">{date_text(day)}</option> }
            </select>
          </label>
          if station.pupils.size > 1 {
            <fieldset>
              <legend>"Pupils"</legend>
              for pupil in station.pupils {
                <label>
                  <input
                    type="checkbox"
                    checked={@named.has(pupil)}
                    on.change={set_named(pupil, checked)}
                  />
                  "For {pupil}"
                </label>
              }
            </fieldset>
          }
        </div>
        <VersionChoices
          lesson={lesson}
          outcomes={outcomes}
          selected={selected}
          on.pick={@version = lesson.versions[value]}
        />
        if outcomes[selected] is :offered(schedule) {
          <Journey schedule={schedule} connection={shortlist.connection}/>
        }
        <p role="status" class.warning={not can_save}>
          match outcomes[selected] {
            _ if @named.is_empty() => "Name at least one pupil."
            :offered(schedule) => "{wording.if_changed(shortlist.bookings[place], schedule)}"
            :blocked(
              _
            ) => "{wording.version_name(@version)} can't be complete by {date_text(@due)}. Pick another version or date."
          }
        </p>
        <footer>
          <button type="button" on.click={on.close()}>"Cancel"</button>
          <button class="primary" disabled={not can_save}>"Save"</button>
        </footer>
      </form>
    } else {
      <p role="alert">"It has come off the shortlist, so there's nothing to change."</p>
      <footer><button autofocus on.click={on.close()}>"Close"</button></footer>
    }
  </dialog.Dialog>
}
