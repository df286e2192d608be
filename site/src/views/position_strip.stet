// The round's progress. Any position can be picked, to time it out of turn or once more.
import ../rules/job { Job }
import ../rules/positions { Position }
import ../rules/units { signed }

pub view PositionStrip(job: Job, current: Position?, on.pick: Position) {
  <div class="strip" role="group" aria-label="Positions">
    for position in job.round.positions() {
      reading = job.round.readings.get(position)
      again = if reading is none { "" } else { " again" }
      <button
        class="plain"
        class.timed={reading is not none}
        data-position={position.name}
        aria-label="Time {position.label.lower_ascii()}{again}"
        aria-current={if current == position { "step" }}
        disabled={job.wound_at is none}
        on.click={on.pick(position)}
      >
        <span>{position.label}</span>
        <b>
          if reading is some(taken) { {signed(taken.rate)} } else { "–" }
        </b>
      </button>
    }
  </div>
}
