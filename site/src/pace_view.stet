// How often a contact is checked, drawn as the steps by which that halves.
import ../../src/outlook { Pace }
import ./words

const steps = [16, 8, 4, 2, 1]

pub view PaceLadder(pace: Pace) {
  <div class="pace" class.shortened={pace.missed > 0}>
    <span class="steps" aria-hidden="true">
      for days in steps {
        <span class.current={days == pace.interval} class.passed={days > pace.interval}>
          "{days}"
        </span>
      }
    </span>
    <small>{words.pace(pace)}</small>
  </div>
}
