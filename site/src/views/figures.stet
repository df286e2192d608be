// A reading's two numbers, with each marked if it's outside its round's limits.
import ../rules/round { Reading, Round }
import ../rules/units { signed }
import ../rules/wording { short_mark }

pub view Figures(round: Round, reading: Reading) {
  <span class="figures">
    <b class.beyond={not round.limits.band.holds(reading.rate)}>{signed(reading.rate)}</b>
    " "
    <span class.beyond={round.is_weak(:full_wind, reading)}>"{reading.amplitude}°"</span>
  </span>
}

// These two aren't judged, so their numbers are never marked as outside the limits.
pub view ShortFigures(reading: Reading) {
  <div class="uncounted"><PlainFigures reading={reading}/> " " <small>{short_mark}</small></div>
}

pub view ReplacedFigures(reading: Reading) {
  <div class="uncounted">
    <s><PlainFigures reading={reading}/></s> " " <small>"replaced"</small>
  </div>
}

view PlainFigures(reading: Reading) {
  <span class="figures"><b>{signed(reading.rate)}</b>" {reading.amplitude}°"</span>
}
