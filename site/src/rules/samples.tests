// Rounds for tests to judge and describe.
import ./limits
import ./positions { Position }
import ./round { Reading, Round }
import ./units { Amplitude, Rate }

// Gives the rates to the positions in order. The band is −5.0 to +10.0, the least amplitude is
// 220°, and five positions make the round complete.
pub fn round_of(rates: [Rate], last_amplitude: Amplitude = 270) -> Round {
  var round = Round { opened_by: none, limits: limits.everyday }
  for index, rate in rates {
    round.readings[Position.all[index]] = Reading {
      rate,
      amplitude: if index == rates.size - 1 { last_amplitude } else { 270 },
      laid_at: Moment.epoch(),
      settling_seconds: 30,
      taken_at: Moment.epoch() + 30s,
    }
  }

  round
}

// The same with the check on, at 190° and 10.0 s/day. `last_amplitude` is the next day's.
pub fn checked_round(rates: [Rate], next_day: [Rate], last_amplitude: Amplitude = 205) -> Round {
  var round = round_of(rates)
  round.limits.checks_next_day = true
  round.next_day_readings = round_of(next_day, last_amplitude: last_amplitude).readings
  round
}
