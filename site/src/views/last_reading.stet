// The latest reading, with the offers to fix a typo in it or to read it again.
import ../bench
import ../rules/units { signed }
import ../rules/watch { Watch }
import ../rules/wording { short_mark }

pub view LastReading(watch: Watch, now: Moment, on.read_again) {
  job = watch.job
  rest = job.last_read() else return
  reading = job.reading_from(rest) else return
  counts = job.round.counted(rest.kind).has(rest.position)
  open_form = job.open_rest(now).map(open => job.form_for(open))
  can_fix = counts and open_form is none
  can_read_again = job.can_read_again(now) and open_form is not some(:another_reading(_))

  if not can_fix and not can_read_again { return }

  <div>
    <span class="last-reading">
      "{rest.position.label} read {signed(reading.rate)} s/day at {reading.amplitude}°"
      if rest.kind is :next_day { " the next day" }
      if counts { ". " } else { ", but {short_mark}. " }
    </span>
    <span class="offers">
      if can_fix {
        <button class="link" on.click={bench.perform(watch.id, :reopen)}>"Fix a typo"</button>
      }
      if can_fix and can_read_again { " · " }
      if can_read_again {
        <button class="link" on.click={on.read_again()}>"Read it again"</button>
      }
    </span>
  </div>
}
