// A round is the readings that were taken between one adjustment and the next.
import json { Json }
import ./kinds { Kind }
import ./limits { Limits, SettlingSeconds }
import ./positions { Position }
import ./units { Amplitude, Rate, Tenths }

// A reading carries the evidence that the watch had settled for as long as was asked at the time,
// so no other kind can be made or loaded.
pub data Reading is Json {
  rate: Rate,
  amplitude: Amplitude,
  laid_at: Moment,
  settling_seconds: SettlingSeconds,
  taken_at: Moment,
} where taken_at - laid_at >= Duration.from_seconds(settling_seconds)

pub table Work | label: Str {
  slowed       | "Nudged slower"
  quickened    | "Nudged faster"
  inspected    | "Worked on the movement"
}

pub Work is Json

pub data Adjustment is Json { work: Work, note: Text, made_at: Moment }

// A round keeps its own limits, so that changing them later doesn't rewrite the past. `readings`
// has each position's newest at full wind, and `replaced` has those before it, oldest first. The
// last two fields are the same for the next day.
pub data Round {
  opened_by: Adjustment?,
  limits: Limits,
  readings: Map<Position, Reading> = Map(),
  replaced: Map<Position, List<Reading>> = Map(),
  next_day_readings: Map<Position, Reading> = Map(),
  next_day_replaced: Map<Position, List<Reading>> = Map(),
}

pub Round is Json { omits_defaults = true }

pub fn Round.newest(self, kind: Kind) -> read Map<Position, Reading> {
  if kind is :full_wind { @readings } else { @next_day_readings }
}

pub fn Round.replaced_in(self, kind: Kind, position: Position) -> List<Reading> {
  match kind {
    :full_wind => @replaced.get(position) else []
    :next_day => @next_day_replaced.get(position) else []
  }
}

// A reading replaces its position's newest of the same kind, unless it's a correction of that one.
pub fn Round.plot(
  edit self,
  kind: Kind,
  position: Position,
  reading: Reading,
  is_correction: Bool,
) {
  edit newest = if kind is :full_wind { @readings } else { @next_day_readings }
  edit replaced = if kind is :full_wind { @replaced } else { @next_day_replaced }
  if newest.get(position) is some(previous) and not is_correction {
    replaced.get_or_insert(position, []).push(previous)
  }

  newest[position] = reading
}

pub spec fn waited_enough(round: Round, reading: Reading) -> Bool {
  reading.taken_at.micros() - reading.laid_at.micros() >= round.limits.settling_seconds * 1_000_000
}

pub spec fn is_timed(round: Round, kind: Kind, position: Position) -> Bool {
  (kind is :full_wind or round.limits.checks_next_day)
    and round.newest(kind).get(position) is some(reading)
    and waited_enough(round, reading)
}

pub spec fn is_complete(round: Round, kind: Kind) -> Bool {
  every position: Position {
    if round.limits.positions.has(position) or round.newest(kind).has(position) {
      is_timed(round, kind, position)
    }
  }
}

// All of a position's readings of one kind, oldest first.
pub spec fn logged(round: Round, kind: Kind, position: Position) -> [Reading] {
  newest = round.newest(kind).get(position) else return round.replaced_in(kind, position)
  round.replaced_in(kind, position) + [newest]
}

// No reading has been lost or re-dated, or has changed its kind. Each position's newest is either
// still there, with at most its numbers changed, or has gone as it was to the end of the replaced
// ones.
pub spec fn keeps_readings(was: Round, round: Round) -> Bool {
  every kind: Kind {
    every position: Position { keeps_readings_in(was, round, kind, position) }
  }
}

spec fn keeps_readings_in(was: Round, round: Round, kind: Kind, position: Position) -> Bool {
  (had, has) = (was.replaced_in(kind, position), round.replaced_in(kind, position))
  previous = was.newest(kind).get(position) else return has == had
  newest = round.newest(kind).get(position) else return false
  if has != had { return has == had + [previous] }
  newest.laid_at == previous.laid_at
    and newest.taken_at == previous.taken_at
    and newest.settling_seconds == previous.settling_seconds
}

// A reading turns short when she asks for a longer settling time than it had.
pub fn Round.is_short(self, reading: Reading) -> Bool {
  claim result != waited_enough(self, reading)

  reading.taken_at - reading.laid_at < Duration.from_seconds(@limits.settling_seconds)
}

pub fn Round.judges(self, kind: Kind) -> Bool { kind is :full_wind or @limits.checks_next_day }

// The readings that are judged and drawn.
pub fn Round.counted(self, kind: Kind) -> Map<Position, Reading> {
  claim every position: Position {
    result.get(position)
      == if is_timed(self, kind, position) { @newest(kind).get(position) } else { none }
  }

  if not @judges(kind) { return Map() }
  @newest(kind).filter((_, reading) => not @is_short(reading))
}

// The positions that are still to be timed.
pub fn Round.missing(self, kind: Kind) -> List<Position> {
  claim every position in result {
    @includes(kind, position) and not is_timed(self, kind, position)
  }

  claim result.is_empty() == is_complete(self, kind)

  counted = @counted(kind)
  @positions(kind).filter(position => not counted.has(position))
}

// A position that's dropped from the limits stays for each kind of reading that it has.
pub fn Round.includes(self, kind: Kind, position: Position) -> Bool {
  @limits.positions.has(position) or @newest(kind).has(position)
}

pub fn Round.positions(self, kind: Kind) -> List<Position> {
  Position.all.filter(position => @includes(kind, position))
}

// The stretch of rates that a round's full-wind dots cover.
pub data Cluster { slowest: Rate, fastest: Rate }

pub fn Cluster.width(self) -> Tenths { @fastest - @slowest }

pub fn Round.cluster(self) -> Cluster? {
  claim (result is none) == @counted(:full_wind).is_empty()
  claim if result is some(cluster) {
    every _, reading in @counted(:full_wind) { cluster.slowest <= reading.rate <= cluster.fastest }
      and any _, reading in @counted(:full_wind) { reading.rate == cluster.slowest }
      and any _, reading in @counted(:full_wind) { reading.rate == cluster.fastest }
  }

  rates = @counted(:full_wind).values().map(reading => reading.rate)
  Cluster { slowest: try rates.min(), fastest: try rates.max() }
}

pub fn Round.min_amplitude(self, kind: Kind) -> Amplitude {
  if kind is :full_wind { @limits.min_amplitude } else { @limits.min_next_day_amplitude }
}

pub fn Round.is_weak(self, kind: Kind, reading: Reading) -> Bool {
  reading.amplitude < @min_amplitude(kind)
}

// How far a day's running has moved this position's rate.
pub fn Round.drift(self, position: Position) -> Tenths? {
  claim (result is not none)
    == (is_timed(self, :full_wind, position) and is_timed(self, :next_day, position))
  claim if result is some(drift) {
    @readings.get(position) is some(first)
      and @next_day_readings.get(position) is some(second)
      and first.rate + drift == second.rate
  }

  (try @counted(:next_day).get(position)).rate - (try @counted(:full_wind).get(position)).rate
}

pub fn Round.has_drifted(self, position: Position) -> Bool {
  @drift(position) is some(drift) and drift.abs() > @limits.max_drift
}

pub fn Round.last_reading_at(self, kind: Kind) -> Moment? {
  @newest(kind).values().map(reading => reading.taken_at).max()
}

pub fn Round.count_in_band_after(self, shift: Tenths) -> Int {
  @counted(:full_wind).count((_, reading) => @limits.band.holds(reading.rate + shift))
}

// What an adjustment did to the rate. Only a position that both rounds timed can tell.
pub fn Round.average_move_from(self, before: Round) -> Tenths? {
  (later, earlier) = (@counted(:full_wind), before.counted(:full_wind))
  moves = Position.all.filter_map(position => {
    (try later.get(position)).rate - (try earlier.get(position)).rate
  })

  if moves.is_empty() { return none }
  (F64(moves.sum()) / F64(moves.size)).round().to_int()
}
