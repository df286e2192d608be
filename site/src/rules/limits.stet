// What the repairer asks of a watch.
import json { Json }
import ./positions { Position }
import ./units { Amplitude, Rate, Tenths }

// The target for every position's rate. Both edges are inside it.
pub data Band is Json { low: Rate, high: Rate } where low < high

pub fn Band.width(self) -> Tenths { @high - @low }

pub fn Band.holds(self, rate: Tenths) -> Bool { @low <= rate <= @high }

pub type SettlingSeconds = Int where 1 <= it <= 3600

pub type DriftLimit = Int where 0 <= it <= 9999

pub data Limits {
  band: Band,
  min_amplitude: Amplitude,
  settling_seconds: SettlingSeconds,
  positions: List<Position>,
  checks_next_day: Bool = false,
  min_next_day_amplitude: Amplitude = 190,
  max_drift: DriftLimit = 100,
} where positions.size > 0

// A watch that has no use for the check takes no more room in the browser's storage.
pub Limits is Json { omits_defaults = true }

// Makes the changes that she made to a form, which opened with `shown`. Another tab may have
// changed these limits since, so whatever she left alone stays as it is now.
pub fn Limits.revised(self, shown: Limits, chosen: Limits) -> Limits {
  claim if shown == self { result == chosen }
  claim if chosen == shown { result == self }

  var limits = self
  if chosen.band != shown.band { limits.band = chosen.band }
  if chosen.min_amplitude != shown.min_amplitude { limits.min_amplitude = chosen.min_amplitude }
  if chosen.positions != shown.positions { limits.positions = chosen.positions }
  if chosen.settling_seconds != shown.settling_seconds {
    limits.settling_seconds = chosen.settling_seconds
  }

  if chosen.checks_next_day != shown.checks_next_day {
    limits.checks_next_day = chosen.checks_next_day
  }

  if chosen.min_next_day_amplitude != shown.min_next_day_amplitude {
    limits.min_next_day_amplitude = chosen.min_next_day_amplitude
  }

  if chosen.max_drift != shown.max_drift { limits.max_drift = chosen.max_drift }
  limits
}

// These suit an everyday mechanical wristwatch, which seldom rests with its crown to the right.
pub const everyday = Limits {
  band: Band { low: -50, high: 100 },
  min_amplitude: 220,
  settling_seconds: 30,
  positions: [:dial_up, :dial_down, :crown_down, :crown_left, :crown_up],
}

pub const vintage = Limits {
  band: Band { low: -100, high: 300 },
  min_amplitude: 190,
  settling_seconds: 45,
  positions: [:dial_up, :dial_down, :crown_down],
}

pub const fine = Limits {
  band: Band { low: -40, high: 60 },
  min_amplitude: 240,
  settling_seconds: 60,
  positions: Position.all,
}
