// Changes a household's connection, and first shows what that would do to its shortlist.
import widgets/dialog
import ../households
import ../rules/calendar { Day, Weekday, date_text, last_day }
import ../rules/connection { Allowance, Connection, ListeningTime }
import ../rules/rebooking { fate_of, rebook }
import ../rules/shortlist { Shortlist }
import ../school/stations { Station }
import ../wording

pub view ConnectionDialog(station: Station, shortlist: Shortlist, on.close) {
  var megabytes: Allowance? = shortlist.connection.nightly_megabytes
  var minutes: ListeningTime? = shortlist.connection.listening_minutes
  var mail_day: Weekday? = shortlist.connection.mail_day
  var airstrip_opens: Day = shortlist.connection.airstrip_opens
  var last_saved = shortlist.connection

  // A field that she hasn't changed follows what another tab saves, or her save would undo that.
  task follow_other_tabs {
    restart on shortlist.connection

    (was, now) = (@last_saved, shortlist.connection)
    if @megabytes == was.nightly_megabytes { @megabytes = now.nightly_megabytes }
    if @minutes == was.listening_minutes { @minutes = now.listening_minutes }
    if @mail_day == was.mail_day { @mail_day = now.mail_day }
    if @airstrip_opens == was.airstrip_opens { @airstrip_opens = now.airstrip_opens }
    @last_saved = now
  }

  fn entered() -> Connection? {
    Connection {
      nightly_megabytes: try @megabytes,
      listening_minutes: try @minutes,
      mail_day: @mail_day,
      airstrip_opens: @airstrip_opens,
    }
  }

  fn fill_in(usual: Connection) {
    (@megabytes, @minutes) = (usual.nightly_megabytes, usual.listening_minutes)
    (@mail_day, @airstrip_opens) = (usual.mail_day, usual.airstrip_opens)
  }

  fn save() {
    households.reconnect(station, entered() else return)
    on.close()
  }

  <dialog.Dialog aria-label="Connection" on.close={on.close()}>
    <form on.submit={save()}>
      <h2>"The connection at {station.name}"</h2>
      <div class="fields">
        <label>
          "Megabytes a night" <input inputmode="numeric" required value={edit @megabytes}/>
        </label>
        <label>
          "Radio minutes a day" <input inputmode="numeric" required value={edit @minutes}/>
        </label>
        <label>
          "Mail plane"
          <select value={edit @mail_day}>
            <option value="">"None"</option>
            for weekday in Weekday.all { <option value={weekday.name}>"{weekday.label}s"</option> }
          </select>
        </label>
        <label>
          "Airstrip"
          <select value={edit @airstrip_opens} disabled={@mail_day is none}>
            <option value="1">"Open"</option>
            for day in 2..=last_day { <option value="{day}">"Reopens {date_text(day)}"</option> }
          </select>
        </label>
      </div>
      <div class="consequences" role="status">
        if entered() is some(connection) {
          <Consequences shortlist={shortlist} connection={connection}/>
        } else {
          <p>
            "Enter whole numbers, up to 100,000 megabytes and 1,440 minutes. Use 0 if there's no satellite or no radio."
          </p>
        }
      </div>
      <footer>
        <button type="button" class="ghost usual" on.click={fill_in(station.connection)}>
          "Fill in the usual"
        </button>
        <button type="button" on.click={on.close()}>"Cancel"</button>
        <button class="primary" disabled={entered() is none}>"Save"</button>
      </footer>
    </form>
  </dialog.Dialog>
}

view Consequences(shortlist: Shortlist, connection: Connection) {
  live rebooked = rebook(shortlist.bookings, connection)
  live changes =
    shortlist.bookings.filter_map(booking => wording.fate(booking, fate_of(booking, @rebooked)))

  if shortlist.bookings.is_empty() {
    <p>"Use 0 if there's no satellite or no radio."</p>
  } else if @changes.is_empty() {
    <p>"Everything on the shortlist would still arrive in time."</p>
  } else {
    <ul class="alert warning">
      for change in @changes { <li>{change}</li> }
    </ul>
  }
}
