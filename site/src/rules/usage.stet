// What a shortlist asks of the household on each day, for the chart.
import ./calendar { Day }
import ./satellite
import ./shortlist { Shortlist }

// There's an amount for each booking, in the order of the download queue.
pub fn megabytes_on(shortlist: Shortlist, day: Day) -> List<Int> {
  spec queue = shortlist.queue()
  spec nightly = shortlist.connection.nightly_megabytes
  claim result.sum() <= nightly and result.size == queue.size
  claim every turn, amount in result {
    amount
      == satellite.received(queue, turn, nightly, day)
        - satellite.received(queue, turn, nightly, day - 1)
  }

  satellite.shares(shortlist.queue(), shortlist.connection.nightly_megabytes, day)
}

// There's an amount for each booking, in the shortlist's order.
pub fn minutes_on(shortlist: Shortlist, day: Day) -> List<Int> {
  claim result.sum() <= shortlist.connection.listening_minutes
  claim result.size == shortlist.bookings.size
  claim every place, booking in shortlist.bookings { result[place] == booking.minutes_on(day) }

  shortlist.bookings.map(booking => booking.minutes_on(day))
}

// This counts the optional extras too.
pub fn packs_on(shortlist: Shortlist, day: Day) -> List<Int> {
  connection = shortlist.connection
  shortlist.bookings.map(booking => {
    has_extra = booking.lesson.extra is some(extra) and connection.landing(extra) == day
    booking.version.packs.count(pack => connection.landing(pack) == day)
      + (if has_extra { 1 } else { 0 })
  })
}
