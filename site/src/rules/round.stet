// A round is the readings that were taken between one adjustment and the next.
import json { Json }
import ./limits { Limits, SettlingSeconds }
import ./positions { Position }
import ./units { Amplitude, Rate, Tenths }

// A reading carries the evidence that the watch had settled for as long as was asked at the time,
// so no other kind can be made or loaded.
pub data Reading is Json {
  rate: Rate,
  amplitude: Amplitude,
  laid_at: Moment,
  settling_seconds: SettlingSeconds,
  taken_at: Moment,
} where taken_at - laid_at >= Duration.from_seconds(settling_seconds)

pub table Work | label: Str {
  slowed       | "Nudged slower"
  quickened    | "Nudged faster"
  inspected    | "Worked on the movement"
}

pub Work is Json

pub data Adjustment is Json { work: Work, note: Text, made_at: Moment }

// A round keeps its own limits, so that changing them later doesn't rewrite the past. `readings`
// has each position's newest, and `replaced` has those before it, oldest first.
pub data Round is Json {
  opened_by: Adjustment?,
  limits: Limits,
  readings: Map<Position, Reading> = Map(),
  replaced: Map<Position, List<Reading>> = Map(),
}

pub fn Round.replaced_in(self, position: Position) -> List<Reading> {
  @replaced.get(position) else []
}

pub spec fn waited_enough(round: Round, reading: Reading) -> Bool {
  reading.taken_at.micros() - reading.laid_at.micros() >= round.limits.settling_seconds * 1_000_000
}

pub spec fn is_timed(round: Round, position: Position) -> Bool {
  round.readings.get(position) is some(reading) and waited_enough(round, reading)
}

pub spec fn is_complete(round: Round) -> Bool {
  every position: Position {
    if round.limits.positions.has(position) or round.readings.has(position) {
      is_timed(round, position)
    }
  }
}

// No reading has been lost or re-dated. Each position's newest is either still there, with at most
// its numbers changed, or has gone as it was to the end of the replaced ones.
pub spec fn keeps_readings(was: Round, round: Round) -> Bool {
  every position: Position { keeps_readings_in(was, round, position) }
}

spec fn keeps_readings_in(was: Round, round: Round, position: Position) -> Bool {
  (had, has) = (was.replaced_in(position), round.replaced_in(position))
  previous = was.readings.get(position) else return has == had
  newest = round.readings.get(position) else return false
  if newest.laid_at != previous.laid_at { return has == had + [previous] }
  has == had
    and newest.taken_at == previous.taken_at
    and newest.settling_seconds == previous.settling_seconds
}

// A reading turns short when she asks for a longer settling time than it had.
pub fn Round.is_short(self, reading: Reading) -> Bool {
  claim result != waited_enough(self, reading)

  reading.taken_at - reading.laid_at < Duration.from_seconds(@limits.settling_seconds)
}

// The readings that are judged and drawn.
pub fn Round.counted(self) -> Map<Position, Reading> {
  claim every position: Position {
    result.get(position) == if is_timed(self, position) { @readings.get(position) } else { none }
  }

  @readings.filter((_, reading) => not @is_short(reading))
}

// The positions that are still to be timed.
pub fn Round.missing(self) -> List<Position> {
  claim every position in result { @includes(position) and not is_timed(self, position) }
  claim result.is_empty() == is_complete(self)

  counted = @counted()
  @positions().filter(position => not counted.has(position))
}

// A position that's dropped from the limits stays for as long as it has a reading.
pub fn Round.includes(self, position: Position) -> Bool {
  @limits.positions.has(position) or @readings.has(position)
}

pub fn Round.positions(self) -> List<Position> {
  Position.all.filter(position => @includes(position))
}

// The stretch of rates that a round's dots cover.
pub data Cluster { slowest: Rate, fastest: Rate }

pub fn Cluster.width(self) -> Tenths { @fastest - @slowest }

pub fn Round.cluster(self) -> Cluster? {
  claim (result is none) == @counted().is_empty()
  claim if result is some(cluster) {
    every _, reading in @counted() { cluster.slowest <= reading.rate <= cluster.fastest }
      and any _, reading in @counted() { reading.rate == cluster.slowest }
      and any _, reading in @counted() { reading.rate == cluster.fastest }
  }

  rates = @counted().values().map(reading => reading.rate)
  Cluster { slowest: try rates.min(), fastest: try rates.max() }
}

pub fn Round.is_weak(self, reading: Reading) -> Bool { reading.amplitude < @limits.min_amplitude }

pub fn Round.last_reading_at(self) -> Moment? {
  @readings.values().map(reading => reading.taken_at).max()
}

pub fn Round.count_in_band_after(self, shift: Tenths) -> Int {
  @counted().count((_, reading) => @limits.band.holds(reading.rate + shift))
}

// What an adjustment did to the rate. Only a position that both rounds timed can tell.
pub fn Round.average_move_from(self, before: Round) -> Tenths? {
  (later, earlier) = (@counted(), before.counted())
  moves = Position.all.filter_map(position => {
    (try later.get(position)).rate - (try earlier.get(position)).rate
  })

  if moves.is_empty() { return none }
  (F64(moves.sum()) / F64(moves.size)).round().to_int()
}
