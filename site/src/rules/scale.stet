// The chart's axis of rates.
import ./kinds { Kind }
import ./round { Round }
import ./units { Tenths }

const most_gaps = 7
const steps = [10, 20, 50, 100, 200, 500, 1000, 2000]
const widest_step = 5000

pub data Scale { low: Tenths, high: Tenths } where low < high

// The scale that shows these rounds' bands and dots, with a margin so that none touches an end.
pub fn Scale.around(rounds: [Round]) -> Scale {
  require not rounds.is_empty()

  var rates = List<Tenths>()
  for round in rounds {
    rates.push(round.limits.band.low)
    rates.push(round.limits.band.high)
    for kind in Kind.all {
      for _, reading in round.counted(kind) { rates.push(reading.rate) }
    }
  }

  rates.sort()
  (slowest, fastest) = (rates[0], rates[rates.size - 1])
  margin = max(50, (fastest - slowest) / 8)
  Scale { low: slowest - margin, high: fastest + margin }
}

// How far along the axis a rate lies. One that's off the scale is held at the nearer end.
pub fn Scale.percent(self, rate: Tenths) -> F64 {
  100.0 * F64(rate.clamp(@low, @high) - @low) / F64(@high - @low)
}

// Round numbers of whole seconds, few enough to label on a phone.
pub fn Scale.ticks(self) -> List<Tenths> {
  step = steps.first_where(gap => gap * most_gaps >= @high - @low) else widest_step
  first = @low.ceil_div(step)
  List.filled_by(@high.floor_div(step) - first + 1, index => (first + index) * step)
}
