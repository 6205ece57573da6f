// The topic, the search box and the due date.
import ../planner
import ../rules/calendar { Day, Weekday, date_text, last_day }
import ../rules/lesson { Topic }
import ../rules/offers
import ../rules/search

pub view Choices() {
  <aside class="choices" aria-label="Topic and due date">
    <section>
      <h2>"Topic"</h2>
      <div class="topics">
        for topic in Topic.all { <TopicButton topic={topic} label={topic.label}/> }
        <TopicButton topic={none} label="Everything"/>
      </div>
      <input
        type="search"
        aria-label="Search lessons"
        placeholder="Search lessons"
        value={planner.typed}
        on.input={planner.search_for(value)}
      />
    </section>
    <section>
      <h2>"Due date " <small>"February"</small></h2>
      <div class="month" role="radiogroup" aria-label="Due date">
        for weekday in Weekday.all { <abbr title={weekday.label}>{weekday.short}</abbr> }
        for day in 1..=last_day { <DueDay day={day}/> }
      </div>
      <p class="hint">
        "Under each date is how many lessons you could choose from for {planner.pupil}."
      </p>
    </section>
  </aside>
}

view TopicButton(topic: Topic?, label: Str) {
  <button class="small" aria-pressed={planner.topic == topic} on.click={planner.pick_topic(topic)}>
    {label}
  </button>
}

view DueDay(day: Day) {
  live count = search.count_offered(
    planner.shortlist,
    offers.Request { pupils: [planner.pupil], due: day },
    planner.lessons,
  )
  live percent = @count * 100 / max(1, planner.lessons.size)

  <label class="day" style.--reach="{@percent}%">
    <input
      type="radio"
      name="due"
      aria-label="Due {date_text(day)}"
      aria-describedby="reach-{day}"
      checked={planner.due == day}
      on.change={planner.pick_due(day)}
    />
    <b>"{day}"</b>
    <small id="reach-{day}">"{@count}"</small>
  </label>
}
