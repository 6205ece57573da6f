// The household's February, with a lane for each way in and a column for each day.
import icons { Icon }
import widgets/list_keys
import ../planner
import ../rules/booking { Booking }
import ../rules/calendar { Day, date_text, last_day }
import ../rules/shortlist { Shortlist }
import ../rules/usage
import ../wording
import ./symbols { Channel, ChannelIcon }

pub view MonthChart() {
  live shown = with_preview(planner.shortlist, planner.preview)
  live previewed = @shown.bookings.find_where(booking => booking == planner.preview)
  live previewed_download = @shown.queue().find_where(booking => booking == planner.preview)

  connection = planner.shortlist.connection
  spare = planner.shortlist.spare_megabytes(planner.due)
  minutes = planner.shortlist.bookings.sum(booking => booking.version.minutes())

  <div class="chart" style.--due="{planner.due}">
    <Lane
      channel={:satellite}
      limit={wording.satellite(connection)}
      is_open={connection.has_satellite()}
      note="{wording.megabytes(spare)} free by {planner.due} Feb"
    >
      <Bars
        channel={:satellite}
        days={List.filled_by(last_day, at => usage.megabytes_on(@shown, at + 1))}
        limit={connection.nightly_megabytes}
        unit="MB"
        previewed={@previewed_download}
      />
    </Lane>
    <Lane
      channel={:radio}
      limit={wording.radio(connection)}
      is_open={connection.has_radio()}
      note="{minutes} min booked"
    >
      <Bars
        channel={:radio}
        days={List.filled_by(last_day, at => usage.minutes_on(@shown, at + 1))}
        limit={connection.listening_minutes}
        unit="min"
        previewed={@previewed}
      />
    </Lane>
    <Lane
      channel={:mail}
      limit={wording.mail(connection)}
      is_open={connection.mail_day is not none}
      note=""
    >
      for day in 1..=last_day {
        if connection.has_plane_on(day) {
          <Plane day={day} packs={usage.packs_on(@shown, day)} previewed={@previewed}/>
        }
      }
    </Lane>
    <div class="axis" aria-hidden="true">
      for day in 1..=last_day by 7 { <span>"Mon {day}"</span> }
    </div>
    <p class="hint caption">
      if planner.preview is some(booking) {
        "Striped: “{booking.lesson.title}”, if added"
      } else {
        "The line is the due date." <span class="keys">" Press ← or → for other days."</span>
      }
    </p>
  </div>
}

fn with_preview(take shortlist: Shortlist, preview: Booking?) -> Shortlist {
  if preview is some(booking) { _ = shortlist.add(booking) }
  shortlist
}

view Lane(channel: Channel, limit: Str, note: Str, is_open: Bool, children: view()) {
  <section class="lane by-{channel.name}" class.closed={not is_open} aria-label={channel.label}>
    <p>
      <ChannelIcon channel={channel}/><b>{limit}</b>
      if is_open { <span class="note">{note}</span> }
    </p>
    if is_open { <div class="days">children()</div> }
  </section>
}

// Each day has an amount for each booking, and `previewed` is the position of the one that hasn't
// been added yet. Tab stops at one day, and the arrows go to the others.
view Bars(channel: Channel, days: List<List<Int>>, limit: Int, unit: Str, previewed: Size?) {
  var tab_stop: Size = 0

  fn move_focus(move: list_keys.Move, from: Size) {
    @tab_stop = list_keys.item_after(move, from, days.size, :stop, _ => true) else return
    Window.focus("bar-{channel.name}-{@tab_stop}")
  }

  for at, amounts in days key at {
    summary = "{date_text(at + 1)}: {amounts.sum().with_commas()} of {limit.with_commas()} {unit}"
    <div
      class="bar"
      id="bar-{channel.name}-{at}"
      role="img"
      aria-label={summary}
      aria-hidden={amounts.sum() == 0 and at != @tab_stop}
      tabindex={if at == @tab_stop { 0 } else { -1 }}
      data-tip={summary}
      data-day="{at + 1}"
      on.keydown={
        move_focus(list_keys.move_for(event.key, :row) else return, at)
        event.prevent_default()
      }
    >
      for i, amount in amounts key i {
        if amount > 0 {
          <i class.striped={previewed == i} style.height="{amount * 100 / max(1, limit)}%"></i>
        }
      }
    </div>
  }
}

view Plane(day: Day, packs: List<Int>, previewed: Size?) {
  summary = "{date_text(day)}: {packs.sum().with_noun("pack")}"
  is_previewed = previewed is some(position) and packs[position] > 0

  <div
    class="plane"
    class.loaded={packs.sum() > 0}
    tabindex="0"
    role="img"
    aria-label={summary}
    data-tip={summary}
    data-day="{day}"
    style.--day="{day}"
  >
    <Icon name={icons.plane}/>
    if packs.sum() > 0 { <b class.striped={is_previewed}>"{packs.sum()}"</b> }
  </div>
}
