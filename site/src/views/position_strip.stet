// The round's progress. Any position can be picked, to time it out of turn or once more.
import ../rules/job { Job }
import ../rules/kinds { Kind }
import ../rules/positions { Position }
import ../rules/round { Round }
import ../rules/units { signed }
import ../rules/wording { short_mark }

fn has_short(round: Round, kind: Kind, position: Position) -> Bool {
  round.newest(kind).get(position) is some(reading) and round.is_short(reading)
}

// `kind` is the kind of reading that a tile would lead to now.
pub view PositionStrip(job: Job, kind: Kind, current: Position?, on.pick: Position) {
  round = job.round
  shows_next_day =
    kind is :next_day or (round.judges(:next_day) and not round.next_day_readings.is_empty())

  <div class="strip" role="group" aria-label="Positions">
    for position in round.positions(:full_wind) {
      again = if round.newest(kind).has(position) { " again" } else { "" }
      <button
        class="plain"
        class.timed={round.counted(kind).has(position)}
        data-position={position.name}
        aria-label="Time {position.label.lower_ascii()}{again}"
        aria-description={if has_short(round, kind, position) { short_mark }}
        aria-current={if current == position { "step" }}
        disabled={job.wound_at is none}
        on.click={on.pick(position)}
      >
        <span>{position.label}</span>
        <TileRate round={round} kind={:full_wind} position={position}/>
        if shows_next_day and round.includes(:next_day, position) {
          <div class="next-day">
            <span>"next day"</span>
            <TileRate round={round} kind={:next_day} position={position}/>
          </div>
        }
      </button>
    }
  </div>
}

view TileRate(round: Round, kind: Kind, position: Position) {
  <b>
    if round.newest(kind).get(position) is some(reading) { {signed(reading.rate)} } else { "–" }
  </b>
  if has_short(round, kind, position) { <small>{short_mark}</small> }
}
