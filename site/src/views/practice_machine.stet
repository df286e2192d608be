// The pretend timing machine's screen.
import ../rules/practice { Display }
import ../rules/units { signed }

pub view PracticeMachine(display: Display, is_steady: Bool) {
  // As on a real machine, the trace climbs when the watch gains and scatters while it's unsettled.
  slope = (F64(display.rate) / 1000.0).clamp(-0.4, 0.4)

  <div class="machine" class.steady={is_steady} role="group" aria-label="Practice timing machine">
    <svg viewBox="-40 -20 80 40" aria-hidden="true">
      for beat in -9..=9 {
        scatter = if is_steady { 0 } else { (beat * beat * 7 + display.rate).floor_mod(9) - 4 }
        <circle cx={beat * 4} cy={F64(scatter) - F64(beat * 4) * slope} r="1.2"/>
      }
    </svg>
    <span><b>{signed(display.rate)}</b>" s/day"</span>
    <span><b>"{display.amplitude}°"</b></span>
  </div>
}
