// The same lessons and due date for every station, to find one that the whole class can do.
import fields
import extra/data_table
import ../households
import ../planner
import ../rules/calendar { date_text }
import ../rules/delivery { Schedule }
import ../rules/lesson { Lesson }
import ../rules/offers { Request }
import ../rules/reach { Reach, reach_of }
import ../school/library
import ../school/stations { Station, stations }
import ../wording
import ./symbols { ChannelIcons }

data Row { id: Text, title: Text, stations_reached: Int }
Row is fields.Fields

pub view ClassTable() {
  live shortlists = stations.map(station => households.shortlist_of(station))

  fn reach_at(position: Size, lesson: Lesson) -> Reach {
    reach_of(
      @shortlists[position],
      Request { pupils: stations[position].pupils, due: planner.due },
      lesson,
    )
  }

  fn row_for(lesson: Lesson) -> Row {
    reaches = List.filled_by(stations.size, position => reach_at(position, lesson))
    Row {
      id: lesson.id,
      title: lesson.title,
      stations_reached: reaches.count(reach => reach.is_in_time()),
    }
  }

  live rows = planner.lessons.map(lesson => row_for(lesson))
  live columns = [
    data_table.column("title", "Lesson", cell_class: "wrap"),
    data_table.column("stations_reached", "Stations"),
  ]
    + stations.map(
      station => data_table.column(
        station.id,
        wording.names(station.pupils),
        cell_class: "station",
        has_data: false,
      )
    )
  live table = data_table.table(@rows, row => row.id, @columns, default_sort: "-stations_reached")
  live for_everyone = @rows.count(row => row.stations_reached == stations.size)

  <div class="class-table">
    <h2 role="status">
      "{@for_everyone} of {@rows.size.with_noun("lesson")} can reach the whole class by {date_text(planner.due)}"
    </h2>
    <data_table.Table
      table={@table}
      label="Lessons by station"
      class="sheet pin-first"
      cards={false}
    >
      view cell(row, field) {
        if stations.find_where(station => station.id == field) is some(position) {
          lesson = library.find(row.id) else return
          <ReachCell
            station={stations[position]}
            reach={reach_at(position, lesson)}
            lesson_id={row.id}
          />
        } else if field == "title" {
          <b class="title">{row.title}</b>
        } else {
          <span class="reached">"{row.stations_reached} of {stations.size}"</span>
        }
      }
    </data_table.Table>
    <p class="hint">
      "Each is the richest version that fits around that station's shortlist. Pick one to see that pupil's choices."
    </p>
  </div>
}

view ReachCell(station: Station, reach: Reach, lesson_id: Str) {
  <button
    class="plain cell"
    class.missing={not reach.is_in_time()}
    data-cell="{station.id}-{lesson_id}"
    on.click={planner.pick_station(station)}
  >
    match reach {
      :offered(schedule) => <Arrival schedule={schedule} state=""/>
      :listed(schedule) => <Arrival schedule={schedule} state="Shortlisted"/>
      :listed_later(schedule) => <Arrival schedule={schedule} state="Shortlisted, later"/>
      :out_of_reach => <small>"Can't arrive"</small>
    }
  </button>
}

view Arrival(schedule: Schedule, state: Str) {
  <span>{wording.version_name(schedule.booking.version)}</span> " "
  <small><ChannelIcons schedule={schedule}/>{date_text(schedule.complete_on())}</small>
  if not state.is_empty() { " " <em>{state}</em> }
}
