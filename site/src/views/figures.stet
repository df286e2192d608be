// A reading's two numbers, with each marked if it's outside its round's limits.
import ../rules/round { Reading, Round }
import ../rules/units { signed }

pub view Figures(round: Round, reading: Reading) {
  <span class="figures">
    <b class.beyond={not round.limits.band.holds(reading.rate)}>{signed(reading.rate)}</b>
    " "
    <span class.beyond={round.is_weak(reading)}>"{reading.amplitude}°"</span>
  </span>
}

// A reading that isn't judged, and the reason why.
pub view UncountedFigures(reading: Reading, reason: Str) {
  <div class="uncounted">
    <span class="figures"><b>{signed(reading.rate)}</b>" {reading.amplitude}°"</span>
    " "
    <small>{reason}</small>
  </div>
}
