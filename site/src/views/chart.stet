// Every round's rates against the target band, with the current round on top.
import locale
import ../rules/job { Job }
import ../rules/kinds { Kind }
import ../rules/limits { Band }
import ../rules/positions { Position }
import ../rules/round { Round }
import ../rules/scale { Scale }
import ../rules/units { signed, unsigned }
import ./current_round { CurrentRound }
import ./track { Dot, Track }

pub view Chart(job: Job) {
  var is_zoomed = false

  live whole_scale = Scale.around(job.rounds())
  live close_scale = Scale.around([job.round])
  live scale = if @is_zoomed { @close_scale } else { @whole_scale }

  <div class="chart">
    <Axis scale={@scale} band={job.round.limits.band}/>
    <CurrentRound scale={@scale} round={job.round}/>
    rounds = job.rounds()
    for index in reverse 0..job.earlier.size {
      <Divider before={rounds[index]} after={rounds[index + 1]}/>
      <EarlierRound scale={@scale} round={rounds[index]} number={index + 1}/>
    }
  </div>
  if job.rounds().any(round => not round.counted(:next_day).is_empty()) { <Key/> }
  if job.earlier.is_empty() {
    <p class="no-history screen-only">
      "After an adjustment, this round’s dots will move down here and turn pale."
    </p>
  }
  if @close_scale != @whole_scale {
    <label class="zoom screen-only">
      <input type="checkbox" role="switch" checked={edit @is_zoomed}/>
      "Zoom in on this round"
    </label>
  }
}

view Key() {
  <p class="key">
    for kind in Kind.all { <span data-kind={kind.name}>"{kind.label} rate"</span> }
  </p>
}

view Axis(scale: Scale, band: Band) {
  <div class="line axis" aria-hidden="true">
    <span></span>
    <div class="labels">
      <b style.left="{scale.percent((band.low + band.high) / 2)}%">"Target"</b>
      for tick in scale.ticks() {
        <span style.left="{scale.percent(tick)}%">{signed(tick).replace(".0", "")}</span>
      }
    </div>
    <span class="figures"><span>"s/day"</span><span>"Ampl."</span></span>
  </div>
}

// The adjustment that came between two rounds, and what it did.
view Divider(before: Round, after: Round) {
  adjustment = after.opened_by else return

  <p class="divider">
    <b>{adjustment.work.label}</b>
    " on {locale.date_time(adjustment.made_at)}"
    if not adjustment.note.is_empty() { " · “{adjustment.note}”" }
    if after.average_move_from(before) is some(moved) {
      " · the dots moved {signed(moved)} s/day on average"
    }
  </p>
}

view EarlierRound(scale: Scale, round: Round, number: Int) {
  <div class="line earlier">
    <span>"Round {number}"</span>
    <Track scale={scale} band={round.limits.band}>
      for position in Position.all {
        for kind in Kind.all {
          reading = round.counted(kind).get(position) else continue
          <Dot scale={scale} kind={kind} position={position} reading={reading} is_pale={true}/>
        }
      }
    </Track>
    <span class="spread">
      if round.cluster() is some(cluster) {
        "{unsigned(cluster.width())} wide"
      } else {
        "not timed"
      }
    </span>
  </div>
}
