// The parts that every line of the chart is made of. They're HTML that's placed by percentages, so
// that dots and labels keep their size on a narrow screen.
import ../rules/kinds { Kind }
import ../rules/limits { Band }
import ../rules/positions { Position }
import ../rules/round { Reading }
import ../rules/scale { Scale }
import ../rules/units { Tenths, signed }

pub view Track(scale: Scale, band: Band, children: view()) {
  <div class="track">
    for tick in scale.ticks() {
      <div class="tick" class.zero={tick == 0} style.left="{scale.percent(tick)}%"></div>
    }
    <Stretch class="band" scale={scale} from={band.low} to={band.high}/>
    children()
  </div>
}

// A box that covers the rates between `from` and `to`, which may come in either order.
pub view Stretch(scale: Scale, from: Tenths, to: Tenths, ...div) {
  <div
    class="stretch"
    style.left="{scale.percent(min(from, to))}%"
    style.right="{100.0 - scale.percent(max(from, to))}%"
    ...
  ></div>
}

pub view Dot(
  scale: Scale,
  kind: Kind,
  position: Position,
  reading: Reading,
  is_pale: Bool = false,
) {
  when = if kind is :next_day { ", next day" } else { "" }
  description = "{position.label}{when}: {signed(reading.rate)} s/day, {reading.amplitude}°"

  <div
    class="dot"
    class.diamond={kind is :next_day}
    class.pale={is_pale}
    class.off-left={reading.rate < scale.low}
    class.off-right={reading.rate > scale.high}
    role="img"
    aria-label={description}
    data-tip={description}
    data-position={position.name}
    style.left="{scale.percent(reading.rate)}%"
  ></div>
}

// Where a dot would land after a slide, with a trail from where it is.
pub view Ring(scale: Scale, rate: Tenths, shift: Tenths) {
  <Stretch class="trail" scale={scale} from={rate} to={rate + shift}/>
  <div class="landing" style.left="{scale.percent(rate + shift)}%"></div>
}
