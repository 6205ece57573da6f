// Each way of reaching a station has the same icon and color all over the page.
import icons { Icon }
import ../rules/delivery { Route, Schedule }

pub table Channel | label: Str {
  satellite       | "Satellite"
  radio           | "Radio"
  mail            | "Mail plane"
}

pub fn channel_of(route: Route) -> Channel {
  match route {
    :satellite(_, _) => :satellite
    :radio(_, _) => :radio
    :mail => :mail
  }
}

pub view ChannelIcon(channel: Channel) {
  drawing = match channel {
    :satellite => icons.satellite_dish
    :radio => icons.radio
    :mail => icons.plane
  }

  <Icon name={drawing} class="channel-icon by-{channel.name}"/>
}

pub view ChannelIcons(schedule: Schedule) {
  for channel in Channel.all {
    if schedule.deliveries.any(delivery => channel_of(delivery.route) == channel) {
      <ChannelIcon channel={channel}/>
    }
  }
}
