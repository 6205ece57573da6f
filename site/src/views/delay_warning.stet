// Says which listed lessons would be complete later. With none, it draws nothing.
import ../rules/delays { Delay }
import ../wording

pub view DelayWarning(delays: [Delay]) {
  if delays.size > 1 {
    <details>
      <summary>"{delays.size} listed lessons would be complete later"</summary>
      for delay in delays { <p>{wording.delay(delay)}</p> }
    </details>
  } else if delays.first() is some(delay) {
    <p>{wording.delay(delay)}</p>
  }
}
