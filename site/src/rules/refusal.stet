// Why a change to a shortlist wasn't made.
import ./booking { Booking, Pupils }
import ./holding { Need }
import ./room/undoing { Hindrance }
import ./shortlist { Shortlist }

pub type Refusal =
  | already_listed(title: Text, pupils: Pupils)
  | no_room(title: Text)
  | out_of_reach(title: Text, need: Need)
  | cannot_undo(Hindrance)
  // Another tab has saved since the change was shown.
  | out_of_date

// Why a booking that `Shortlist.add` or `Shortlist.put_back` turned down can't go on.
pub fn refusal_of(shortlist: Shortlist, booking: Booking) -> Refusal {
  claim if shortlist.has(booking.lesson.id) {
    any listed in shortlist.bookings {
      listed.lesson.id == booking.lesson.id
        and result == :already_listed(booking.lesson.title, listed.pupils)
    }
  } else {
    result == :no_room(booking.lesson.title)
  }

  listed = shortlist.booking_of(booking.lesson.id) else return :no_room(booking.lesson.title)
  :already_listed(booking.lesson.title, listed.pupils)
}
