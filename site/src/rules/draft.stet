// Limits as they stand in a form, where they may be half typed or make no sense.
import ./limits { Band, DriftLimit, Limits, SettlingSeconds }
import ./positions { Position }
import ./units { read_amplitude, read_rate, signed, unsigned }

pub data Draft {
  low: Text,
  high: Text,
  min_amplitude: Text,
  settling_seconds: Text,
  positions: List<Position>,
  checks_next_day: Bool,
  min_next_day_amplitude: Text,
  max_drift: Text,
}

pub table Mistake | message: Str {
  rate            | "Give each edge of the band in seconds a day, such as −5 or +10.5."
  order           | "The slowest rate has to be below the fastest."
  amplitude       | "Give the minimum amplitude in whole degrees, from 1 to 360."
  settling        | "Give the settling time in whole seconds, from 1 to 3600."
  positions       | "Choose at least one position."
  next_day        | "Give the next-day amplitude in whole degrees, from 1 to 360."
  drift           | "Give the greatest drift in seconds a day, from 0.0 to 999.9."
}

pub fn Draft.new(limits: Limits) -> Draft {
  Draft {
    low: signed(limits.band.low),
    high: signed(limits.band.high),
    min_amplitude: "{limits.min_amplitude}",
    settling_seconds: "{limits.settling_seconds}",
    positions: limits.positions,
    checks_next_day: limits.checks_next_day,
    min_next_day_amplitude: "{limits.min_next_day_amplitude}",
    max_drift: unsigned(limits.max_drift),
  }
}

// Suggested limits leave the next-day check as she has it.
pub fn Draft.with_suggested(self, limits: Limits) -> Draft {
  Draft {
    ..Draft(limits),
    checks_next_day: @checks_next_day,
    min_next_day_amplitude: @min_next_day_amplitude,
    max_drift: @max_drift,
  }
}

pub fn Draft.choose(edit self, position: Position, is_chosen: Bool) {
  @positions = Position.all.filter(p => if p == position { is_chosen } else { @positions.has(p) })
}

pub fn Draft.limits(self) -> Limits {
  // The limits are the ones that she typed, and any that make sense are accepted.
  claim if succeeds {
    read_rate(@low) == result.band.low
      and read_rate(@high) == result.band.high
      and read_amplitude(@min_amplitude) == result.min_amplitude
      and @settling_seconds.trim().to_int() == result.settling_seconds
      and @positions == result.positions
      and @checks_next_day == result.checks_next_day
      and read_amplitude(@min_next_day_amplitude) == result.min_next_day_amplitude
      and read_rate(@max_drift) == result.max_drift
  }

  claim succeeds
    == (read_rate(@low) is some(slowest)
      and read_rate(@high) is some(fastest)
      and slowest < fastest
      and read_amplitude(@min_amplitude) is not none
      and @settling_seconds.trim().to_int() is some(1..=3600)
      and not @positions.is_empty()
      and read_amplitude(@min_next_day_amplitude) is not none
      and read_rate(@max_drift) is some(0..=9999))

  low = read_rate(@low) else fail Mistake.rate
  high = read_rate(@high) else fail Mistake.rate
  if low >= high { fail Mistake.order }
  min_amplitude = read_amplitude(@min_amplitude) else fail Mistake.amplitude
  seconds = @settling_seconds.trim().to_int() else fail Mistake.settling
  settling_seconds = SettlingSeconds.of(seconds) else fail Mistake.settling
  if @positions.is_empty() { fail Mistake.positions }
  min_next_day_amplitude = read_amplitude(@min_next_day_amplitude) else fail Mistake.next_day
  drift = read_rate(@max_drift) else fail Mistake.drift
  max_drift = DriftLimit.of(drift) else fail Mistake.drift
  Limits {
    band: Band { low, high },
    min_amplitude,
    settling_seconds,
    positions: @positions,
    checks_next_day: @checks_next_day,
    min_next_day_amplitude,
    max_drift,
  }
}

test "a form that's left alone gives back the same limits" (limits: Limits) {
  expect Draft(limits).limits() == limits
}
