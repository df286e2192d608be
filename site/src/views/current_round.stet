// The chart's lines for the current round. Rings show where a slide of the regulator would put the
// dots, and she can drag them, which makes it plain why a wide cluster will never fit.
import ../rules/kinds { Kind }
import ../rules/positions { Position }
import ../rules/round { Round }
import ../rules/scale { Scale }
import ../rules/units { Tenths, signed, unsigned }
import ../rules/verdict { judge }
import ./figures { Figures }
import ./track { Dot, Ring, Stretch, Track }

pub view CurrentRound(scale: Scale, round: Round) {
  var tried: Tenths? = none

  live first_shift: Tenths? = match judge(round) {
    :regulate(slide) => slide.best
    :inspect(faults) if faults.is_too_wide => 0
    else => none
  }

  live shift = @first_shift.map(first => @tried else first)

  task forget_trial {
    restart on round

    @tried = none
  }

  <div
    class="current"
    class.trying={@shift != @first_shift}
    class.has-next-day={not round.counted(:next_day).is_empty()}
  >
    for position in round.positions(:full_wind) {
      <PositionLine scale={scale} round={round} position={position} shift={@shift else 0}/>
    }
    <ClusterLine scale={scale} round={round}/>
    if @shift is some(shift) {
      <Trial scale={scale} round={round} shift={shift} on.shift={@tried = value}/>
    }
  </div>
}

view PositionLine(scale: Scale, round: Round, position: Position, shift: Tenths) {
  <div class="line position" data-position={position.name}>
    <span>{position.label}</span>
    <Track scale={scale} band={round.limits.band}>
      for kind in Kind.all {
        reading = round.counted(kind).get(position) else continue
        if shift != 0 and kind is :full_wind {
          <Ring scale={scale} rate={reading.rate} shift={shift}/>
        }
        <Dot scale={scale} kind={kind} position={position} reading={reading}/>
      }
    </Track>
    <div class="readings">
      for kind in Kind.all {
        reading = round.counted(kind).get(position) else continue
        <Figures round={round} kind={kind} reading={reading}/>
      }
    </div>
  </div>
}

view ClusterLine(scale: Scale, round: Round) {
  if round.counted(:full_wind).size < 2 { return }

  cluster = round.cluster() else return
  is_too_wide = cluster.width() > round.limits.band.width()

  <div class="line cluster" class.too-wide={is_too_wide}>
    <span>"Cluster"</span>
    <Track scale={scale} band={round.limits.band}>
      <Stretch class="bracket" scale={scale} from={cluster.slowest} to={cluster.fastest}/>
    </Track>
    <span class="spread">"{unsigned(cluster.width())} wide"</span>
  </div>
}

// The slider runs along the axis, and its thumb is the middle of the rings.
view Trial(scale: Scale, round: Round, shift: Tenths, on.shift: Tenths) {
  cluster = round.cluster() else return
  middle = (cluster.slowest + cluster.fastest) / 2
  inside = round.count_in_band_after(shift)
  outcome = "A slide of {signed(shift)} s/day puts {inside} of {round.counted(:full_wind).size} in the band."

  <div class="line trial screen-only">
    <label for="slide">"Try a slide"</label>
    <input
      id="slide"
      type="range"
      min={scale.low}
      max={scale.high}
      aria-valuetext={outcome}
      value={middle + shift}
      on.input={on.shift(value - middle)}
    />
    <p>{outcome}</p>
  </div>
}
