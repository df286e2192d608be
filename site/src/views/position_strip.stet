// The round's progress. Any position can be picked, to time it out of turn or once more.
import ../rules/job { Job }
import ../rules/positions { Position }
import ../rules/units { signed }
import ../rules/wording { short_mark }

pub view PositionStrip(job: Job, current: Position?, on.pick: Position) {
  <div class="strip" role="group" aria-label="Positions">
    for position in job.round.positions(:full_wind) {
      reading = job.round.readings.get(position)
      again = if reading is none { "" } else { " again" }
      is_short = reading is some(taken) and job.round.is_short(taken)
      <button
        class="plain"
        class.timed={reading is not none and not is_short}
        data-position={position.name}
        aria-label="Time {position.label.lower_ascii()}{again}"
        aria-description={if is_short { short_mark }}
        aria-current={if current == position { "step" }}
        disabled={job.wound_at is none}
        on.click={on.pick(position)}
      >
        <span>{position.label}</span>
        <b>
          if reading is some(taken) { {signed(taken.rate)} } else { "–" }
        </b>
        if is_short { <small>{short_mark}</small> }
      </button>
    }
  </div>
}
