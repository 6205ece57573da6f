// The parts of one lesson, each on a line that runs across the month to the day it arrives.
import ../rules/calendar { Day, date_text }
import ../rules/connection { Connection }
import ../rules/delivery { Schedule }
import ../rules/lesson { Pack }
import ../wording
import ./symbols { ChannelIcon, channel_of }

pub view Journey(schedule: Schedule, connection: Connection) {
  <ul class="journey" style.--due="{schedule.booking.due}">
    for i, delivery in schedule.deliveries key i {
      channel = channel_of(delivery.route)
      <li class="part by-{channel.name}">
        <ChannelIcon channel={channel}/>
        <span>"{delivery.part} " <small>{wording.route(delivery.route)}</small></span>
        <Track day={delivery.day}/>
        <span class="date">{date_text(delivery.day)}</span>
      </li>
    }
    if schedule.booking.lesson.extra is some(pack) { <Extra pack={pack} connection={connection}/> }
  </ul>
}

view Extra(pack: Pack, connection: Connection) {
  day = connection.landing(pack) else return

  <li class="extra by-mail">
    <ChannelIcon channel={:mail}/>
    <span>"{pack.name} " <small>"(optional)"</small></span>
    <Track day={day}/>
    <span class="date">{date_text(day)}</span>
  </li>
}

view Track(day: Day) {
  <span class="track" aria-hidden="true" style.--day="{day}"><i></i></span>
}
