// A lesson's versions, each with the day that it would be complete or the reason that it can't be.
import ../rules/lesson { Lesson }
import ../rules/offers { Outcome }
import ../wording

pub view VersionChoices(lesson: Lesson, outcomes: [Outcome], selected: Size?, on.pick: Size) {
  has_choice = outcomes.any(outcome => outcome is :offered(_))

  <div
    class="versions"
    role={if has_choice { "radiogroup" } else { "group" }}
    aria-label="Versions of {lesson.title}"
  >
    for i, version in lesson.versions key i {
      name = wording.version_name(version)
      match outcomes[i] {
        :blocked(obstacle) => {
          <p class="version blocked" class.selected={selected == i}>
            <s>{name}</s> " " <small>{wording.obstacle(obstacle)}</small>
          </p>
        }
        :offered(schedule) => {
          <label class="version">
            <input
              type="radio"
              name="version-{lesson.id}"
              aria-label="{lesson.title}: {name}"
              checked={selected == i}
              on.change={on.pick(i)}
            />
            <b>{name}</b> " "
            <small>"{wording.cost(version)} · {schedule.complete_on()} Feb"</small>
          </label>
        }
      }
    }
  </div>
}
