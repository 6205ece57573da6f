// One lesson in the results, with each of its versions.
import icons { Icon }
import ../planner
import ../rules/booking { Booking }
import ../rules/calendar { date_text }
import ../rules/delivery { Schedule, schedule_of }
import ../rules/holding { hold }
import ../rules/lesson { Lesson }
import ../rules/offers { earliest_due }
import ../rules/search { Listing, knock_on }
import ../wording
import ./delay_warning { DelayWarning }
import ./journey { Journey }
import ./make_room { MakeRoomButton }
import ./version_choices { VersionChoices }
import ./warning_details { WarningDetails }

pub view OfferCard(listing: Listing) {
  live position = listing.chosen()

  lesson = listing.lesson
  offer = listing.offer(@position else return) else return

  <li
    class="lesson"
    data-lesson={lesson.id}
    on.pointerenter={planner.point_at(lesson.id)}
    on.pointerleave={planner.point_at(none)}
    on.focusin={planner.point_at(lesson.id)}
    on.focusout={planner.point_at(none)}
  >
    <header>
      <Heading lesson={lesson}/>
      <p class="complete"><small>"Complete"</small> " " <b>{date_text(offer.complete_on())}</b></p>
    </header>
    if listing.is_squeezed() { <Squeezed listing={listing}/> }
    <VersionChoices
      lesson={lesson}
      outcomes={listing.outcomes}
      selected={@position}
      on.pick={planner.pick_version(listing, value)}
    />
    <Journey schedule={offer} connection={planner.shortlist.connection}/>
    <AddRow offer={offer}/>
  </li>
}

view AddRow(offer: Schedule) {
  live effect = knock_on(planner.shortlist, offer.booking, planner.listings)

  fn add() {
    planner.add(offer.booking, @effect.delays)
    Window.focus("listed-{offer.booking.lesson.id}")
  }

  affected = @effect.lighter + @effect.losing_pick + @effect.dropped

  <footer>
    <div>
      if wording.knock_on(@effect) is some(words) {
        if affected.size < 2 {
          <p class="knock-on" class.costly={not affected.is_empty()}>{words}</p>
        } else {
          <WarningDetails summary={words}>
            <p class="hint">{affected.join(" · ")}</p>
          </WarningDetails>
        }
      }
      <DelayWarning delays={@effect.delays}/>
    </div>
    <button
      class="outlined"
      aria-label="Add to shortlist: {offer.booking.lesson.title}"
      on.click={add()}
    >
      <Icon name={icons.plus}/>"Add to shortlist"
    </button>
  </footer>
}

// A lesson on the shortlist keeps its place in the results, whichever child it was added for.
pub view ListedCard(schedule: Schedule) {
  booking = schedule.booking
  complete = if schedule.complete_on() <= planner.due {
    "complete"
  } else {
    "but not complete until"
  }

  <li
    class="lesson listed"
    id="listed-{booking.lesson.id}"
    tabindex="-1"
    data-lesson={booking.lesson.id}
  >
    <Icon name={icons.circle_check}/>
    <h3 id="title-{booking.lesson.id}">{booking.lesson.title}</h3>
    <p>
      "On the shortlist for {wording.names(booking.pupils)}, {complete} {date_text(schedule.complete_on())}"
    </p>
    if not planner.need.is_met_by(booking) { <HoldRow booking={booking}/> }
  </li>
}

view HoldRow(booking: Booking) {
  live held = hold(planner.shortlist, booking.lesson.id, planner.need)

  id = booking.lesson.id

  <footer>
    if @held is some(shortlist) and schedule_of(shortlist, id) is some(schedule) {
      <span
        class="knock-on"
        class.costly={schedule.booking.version != booking.version}
        id="if-held-{id}"
      >
        {wording.if_changed(booking, schedule)}
      </span>
      <button
        class="small outlined"
        aria-describedby="title-{id} if-held-{id}"
        on.click={planner.hold(booking.lesson)}
      >
        "Needed for {planner.pupil} by {date_text(planner.due)}"
      </button>
    } else {
      <span class="knock-on costly">"It {wording.out_of_reach(planner.need)}."</span>
      <MakeRoomButton lesson={booking.lesson}/>
    }
  </footer>
}

pub view MissedCard(listing: Listing) {
  live earliest = earliest_due(planner.shortlist, planner.pupil, listing.lesson)

  lesson = listing.lesson

  <li class="lesson missed" data-lesson={lesson.id}>
    <header>
      <Heading lesson={lesson}/>
      if @earliest is some(day) {
        <button
          class="small"
          aria-label="Try {date_text(day)} for {lesson.title}"
          on.click={planner.pick_due(day)}
        >
          "Try {date_text(day)}"
        </button>
      } else {
        <p class="never">"Not this month"</p>
      }
    </header>
    if listing.is_squeezed() { <Squeezed listing={listing}/> }
    <VersionChoices lesson={lesson} outcomes={listing.outcomes} selected={none}/>
  </li>
}

view Heading(lesson: Lesson) {
  <div class="heading">
    <h3>{lesson.title}</h3>
    if lesson.needs_pictures {
      <span class="badge"><Icon name={icons.eye}/>"Needs pictures"</span>
    }
    <p>{lesson.summary}</p>
  </div>
}

view Squeezed(listing: Listing) {
  versions = listing.lesson.versions
  was = wording.version_name(versions[listing.unhindered else return])

  <div class="squeeze">
    <p class="squeezed">
      if listing.chosen() is some(now) {
        <Icon name={icons.feather}/>
        "Switched from {was} to {wording.version_name(versions[now])}, to fit around the shortlist"
      } else {
        <Icon name={icons.circle_slash}/>"Dropped out, since the shortlist leaves no room for it"
      }
    </p>
    <MakeRoomButton lesson={listing.lesson}/>
  </div>
}
