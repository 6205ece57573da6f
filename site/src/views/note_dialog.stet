import icons { Icon }
import widgets/dialog
import widgets/toasts
import ../households
import ../note
import ../rules/calendar { date_text }
import ../rules/shortlist { Shortlist }
import ../school/stations { Station }
import ./symbols { ChannelIcon, channel_of }

pub view NoteDialog(station: Station, shortlist: Shortlist, on.close) {
  var is_short = false

  live days = note.days(shortlist)

  // This is what's remembered, whichever form is sent, since the warning goes by the full note.
  live full_text = note.full_text(station, shortlist)

  action copy_note() {
    skip if running

    // Another tab could change the note while the browser is copying it.
    sent = copy @full_text
    words = if @is_short { note.short_text(station, shortlist) } else { copy sent }
    if await Clipboard.write(words) {
      households.remember_note(station, sent)
      toasts.show("The note is copied.", kind: :success)
    } else {
      toasts.show("This browser wouldn't copy the note.", kind: :warning)
    }
  }

  // A browser doesn't say whether a Print was cancelled, so that counts too.
  fn print_note() {
    households.remember_note(station, @full_text)
    Window.print()
  }

  // The browser's own Print also prints the note while it's open.
  task notice_printing {
    loop {
      await Window.wait_for(["beforeprint"])
      households.remember_note(station, @full_text)
    }
  }

  <dialog.Dialog class="family-note" aria-label="Note for the family" on.close={on.close()}>
    <h2>{note.heading(station)}</h2>
    <label><input type="checkbox" checked={edit @is_short}/>"Short, for a text message"</label>
    if @is_short {
      <ul>
        for i, line in note.short_lines(station, shortlist) key i { <li>{line}</li> }
      </ul>
    } else {
      <dl>
        for note_day in @days {
          <div>
            <dt>{date_text(note_day.day)}</dt>
            for i, line in note_day.lines key i {
              <dd><ChannelIcon channel={channel_of(line.route)}/>{line.full_text()}</dd>
            }
          </div>
        }
      </dl>
    }
    <footer>
      <button on.click={on.close()}>"Close"</button>
      <button on.click={copy_note()}><Icon name={icons.copy_icon}/>"Copy"</button>
      <button class="primary" on.click={print_note()}><Icon name={icons.printer}/>"Print"</button>
    </footer>
  </dialog.Dialog>
}
