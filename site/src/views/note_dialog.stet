import icons { Icon }
import widgets/dialog
import widgets/toasts
import ../note
import ../rules/calendar { date_text }
import ../rules/shortlist { Shortlist }
import ./symbols { ChannelIcon, channel_of }

pub view NoteDialog(station_name: Str, shortlist: Shortlist, on.close) {
  live heading = "February's lessons for {station_name}"
  live entries = note.entries(shortlist)

  action copy_note() {
    skip if running

    if await Clipboard.write(note.plain_text(@heading, @entries)) {
      toasts.show("The note is copied.", kind: :success)
    } else {
      toasts.show("This browser wouldn't copy the note.", kind: :warning)
    }
  }

  <dialog.Dialog class="family-note" aria-label="Note for the family" on.close={on.close()}>
    <h2>{@heading}</h2>
    <dl>
      for entry in @entries {
        <div>
          <dt>{date_text(entry.day)}</dt>
          for i, line in entry.lines key i {
            <dd><ChannelIcon channel={channel_of(line.route)}/>{line.text}</dd>
          }
        </div>
      }
    </dl>
    <footer>
      <button on.click={on.close()}>"Close"</button>
      <button on.click={copy_note()}><Icon name={icons.copy_icon}/>"Copy"</button>
      <button class="primary" on.click={Window.print()}><Icon name={icons.printer}/>"Print"</button>
    </footer>
  </dialog.Dialog>
}
