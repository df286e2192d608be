// A reading's numbers, with each marked if it's outside its round's limits.
import ../rules/kinds { Kind }
import ../rules/positions { Position }
import ../rules/round { Reading, Round }
import ../rules/units { signed }

pub view Figures(round: Round, kind: Kind, reading: Reading) {
  is_out_of_band = kind is :full_wind and not round.limits.band.holds(reading.rate)

  <span class="figures">
    <b class.beyond={is_out_of_band}>{signed(reading.rate)}</b>
    " "
    <span class.beyond={round.is_weak(kind, reading)}>"{reading.amplitude}°"</span>
  </span>
}

pub view Drift(round: Round, position: Position) {
  drift = round.drift(position) else return

  <div class="drift">
    "drift " <span class.beyond={round.has_drifted(position)}>{signed(drift)}</span>
  </div>
}

// These two aren't judged, so their numbers are never marked as outside the limits.
pub view UncountedFigures(reading: Reading, why: Str) {
  <div class="uncounted"><PlainFigures reading={reading}/> " " <small>{why}</small></div>
}

pub view ReplacedFigures(reading: Reading) {
  <div class="uncounted">
    <s><PlainFigures reading={reading}/></s> " " <small>"replaced"</small>
  </div>
}

view PlainFigures(reading: Reading) {
  <span class="figures"><b>{signed(reading.rate)}</b>" {reading.amplitude}°"</span>
}
