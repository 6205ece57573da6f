// Says which listed lessons would be complete later. With none, it draws nothing.
import ../rules/delays { Delay }
import ../wording
import ./warning_details { WarningDetails }

pub view DelayWarning(delays: [Delay]) {
  if delays.size > 1 {
    <WarningDetails summary="{delays.size} listed lessons would be complete later">
      for delay in delays { <p class="one-of-several">{wording.delay(delay)}</p> }
    </WarningDetails>
  } else if delays.first() is some(delay) {
    <p>{wording.delay(delay)}</p>
  }
}
