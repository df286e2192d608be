// Limits as they stand in a form, where they may be half typed or make no sense.
import ./limits { Band, Limits, SettlingSeconds }
import ./positions { Position }
import ./units { read_amplitude, read_rate, signed }

pub data Draft {
  low: Text,
  high: Text,
  min_amplitude: Text,
  settling_seconds: Text,
  positions: List<Position>,
}

pub table Mistake | message: Str {
  rate            | "Give each edge of the band in seconds a day, such as −5 or +10.5."
  order           | "The slowest rate has to be below the fastest."
  amplitude       | "Give the minimum amplitude in whole degrees, from 1 to 360."
  settling        | "Give the settling time in whole seconds, from 1 to 3600."
  positions       | "Choose at least one position."
}

pub fn Draft.new(limits: Limits) -> Draft {
  Draft {
    low: signed(limits.band.low),
    high: signed(limits.band.high),
    min_amplitude: "{limits.min_amplitude}",
    settling_seconds: "{limits.settling_seconds}",
    positions: limits.positions,
  }
}

pub fn Draft.choose(edit self, position: Position, is_chosen: Bool) {
  @positions = Position.all.filter(p => if p == position { is_chosen } else { @positions.has(p) })
}

pub fn Draft.limits(self) -> Limits {
  // The limits are the ones that she typed, and any that make sense are accepted.
  claim if succeeds {
    read_rate(@low) == result.band.low
      and read_rate(@high) == result.band.high
      and read_amplitude(@min_amplitude) == result.min_amplitude
      and @settling_seconds.trim().to_int() == result.settling_seconds
      and @positions == result.positions
  }

  claim succeeds
    == (read_rate(@low) is some(slowest)
      and read_rate(@high) is some(fastest)
      and slowest < fastest
      and read_amplitude(@min_amplitude) is not none
      and @settling_seconds.trim().to_int() is some(1..=3600)
      and not @positions.is_empty())

  low = read_rate(@low) else fail Mistake.rate
  high = read_rate(@high) else fail Mistake.rate
  if low >= high { fail Mistake.order }
  min_amplitude = read_amplitude(@min_amplitude) else fail Mistake.amplitude
  seconds = @settling_seconds.trim().to_int() else fail Mistake.settling
  settling_seconds = SettlingSeconds.of(seconds) else fail Mistake.settling
  if @positions.is_empty() { fail Mistake.positions }
  Limits { band: Band { low, high }, min_amplitude, settling_seconds, positions: @positions }
}

test "a form that's left alone gives back the same limits" (limits: Limits) {
  expect Draft(limits).limits() == limits
}
