// The steps of regulating one watch: wind it, lay it down, wait, read it, and adjust it.
import json { Json }
import ./limits { Limits }
import ./positions { Position }
import ./round { Adjustment, Reading, Round, is_timed, keeps_readings }
import ./units { Amplitude, Rate }

// One spell of lying still in one position.
pub data Rest is Json { position: Position, since: Moment }

// After its reading a watch is still lying as it was, so a typo can be mended without a new wait.
pub type Stage = in_hand | resting(Rest) | timed(Rest)
pub Stage is Json

pub type Refusal = not_wound | not_settled | moved

// Other files can read these fields, but can change them only by the steps below.
pub type Job {
  pub readonly earlier: List<Round>,
  pub readonly round: Round,
  pub readonly wound_at: Moment?,
  pub readonly stage: Stage,
}
  // Nothing is timed in a round until the watch has been wound for it.
  claim if @wound_at is none { @stage is :in_hand and @round.readings.is_empty() }
  // "Last wound" is when she last wound it. An adjustment clears it, and nothing else touches it.
  claim every method except [wind, adjust] { @wound_at == old @wound_at }
  // Only an adjustment ends a round, and only `record` puts a reading in one.
  claim every method except [adjust] {
    identical(@earlier, old @earlier) and @round.opened_by == old @round.opened_by
  }
  claim every method except [record, adjust] {
    identical(@round.readings, old @round.readings)
      and identical(@round.replaced, old @round.replaced)
  }
  claim every method except [adjust] { keeps_readings(old @round, @round) }
  claim every method except [set_limits] { @round.limits == old @round.limits }
  // Only laying the watch down says when a countdown began.
  claim every method except [lay] {
    if @stage is :resting(rest) | :timed(rest) {
      old @stage == :resting(rest) or old @stage == :timed(rest)
    }
  }

pub Job is Json

pub spec fn Job.has_plotted(self, rest: Rest) -> Bool {
  @round.readings.get(rest.position) is some(reading) and reading.laid_at == rest.since
}

// A short reading can't be corrected, and a position that has left the round can't be timed.
spec fn Job.has_use_for(self, rest: Rest) -> Bool {
  if @has_plotted(rest) {
    is_timed(@round, :full_wind, rest.position)
  } else {
    @round.includes(:full_wind, rest.position)
  }
}

pub spec fn Job.awaits(self, rest: Rest) -> Bool { @stage == :resting(rest) and @has_use_for(rest) }

pub fn Job.new(limits: Limits) -> Job {
  claim result.earlier.is_empty() and result.wound_at is none and result.round.limits == limits

  Job { earlier: [], round: Round { opened_by: none, limits }, wound_at: none, stage: :in_hand }
}

pub fn Job.round_number(self) -> Int { @earlier.size + 1 }

// Every round, from the first to the current one.
pub fn Job.rounds(self) -> List<Round> { @earlier + [@round] }

// Winding disturbs the balance, so it ends any countdown.
pub fn Job.wind(edit self, now: Moment) {
  claim identical(self, Job { ..old self, wound_at: now, stage: :in_hand })

  @wound_at = now
  @stage = :in_hand
}

// Starts the countdown from the top, even if the watch was in this position already.
pub fn Job.lay(edit self, position: Position, now: Moment) {
  claim fails == (old @wound_at is none)
  claim if succeeds { @stage == :resting(Rest { position, since: now }) }
  claim identical(self, Job { ..old self, stage: @stage })

  if @wound_at is none { fail Refusal.not_wound }
  @stage = :resting(Rest { position, since: now })
}

pub fn Job.pick_up(edit self) {
  claim identical(self, Job { ..old self, stage: :in_hand })

  @stage = :in_hand
}

// The rest whose countdown or form she should see. An earlier version of the page may have saved
// one that today's would have ended.
pub fn Job.rest_in_hand(self) -> Rest? {
  claim every rest: Rest { (result == rest) == @awaits(rest) }

  :resting(rest) = @stage else return none
  if not @round.includes(:full_wind, rest.position) { return none }
  if @reading_from(rest) is some(reading) and @round.is_short(reading) { return none }
  rest
}

pub fn Job.settling_time(self) -> Duration { Duration.from_seconds(@round.limits.settling_seconds) }

pub fn Job.time_left(self, rest: Rest, now: Moment) -> Duration {
  // The countdown that she sees ends just when `record` starts to accept a reading.
  spec waited = now.micros() - rest.since.micros()
  claim (result == 0s) == (waited >= @round.limits.settling_seconds * 1_000_000)

  max(0s, @settling_time() - (now - rest.since))
}

// `rest` is the one that she was looking at as she typed. If the watch has been moved or adjusted
// since, perhaps in another tab, then the numbers belong to the past and are refused.
pub fn Job.record(edit self, rest: Rest, rate: Rate, amplitude: Amplitude, now: Moment) {
  spec waited = now.micros() - rest.since.micros()
  spec has_settled = waited >= old @round.limits.settling_seconds * 1_000_000
  claim succeeds == ((old self).awaits(rest) and has_settled)
  claim if fails { identical(self, old self) }
  claim if succeeds {
    @round.readings.get(rest.position) is some(reading)
      and reading.rate == rate
      and reading.amplitude == amplitude
      and reading.laid_at == rest.since
      and @stage == :timed(rest)
      and if not (old self).has_plotted(rest) {
        reading.taken_at == now and reading.settling_seconds == @round.limits.settling_seconds
      }
  }

  claim every other: Position {
    other == rest.position or @round.readings.get(other) == (old @round).readings.get(other)
  }

  claim identical(@earlier, old @earlier) and @round.limits == old @round.limits

  if @rest_in_hand() != rest { fail Refusal.moved }
  if @time_left(rest, now) > 0s { fail Refusal.not_settled }
  if @reading_from(rest) is some(mistyped) {
    @round.readings[rest.position] = Reading { ..mistyped, rate, amplitude }
  } else {
    if @round.readings.get(rest.position) is some(previous) {
      @round.replaced.get_or_insert(rest.position, []).push(previous)
    }

    @round.readings[rest.position] = Reading {
      rate,
      amplitude,
      laid_at: rest.since,
      settling_seconds: @round.limits.settling_seconds,
      taken_at: now,
    }
  }

  @stage = :timed(rest)
}

// The reading that this rest has already given, if it has been reopened.
pub fn Job.reading_from(self, rest: Rest) -> Reading? {
  reading = try @round.readings.get(rest.position)
  if reading.laid_at == rest.since { reading } else { none }
}

// Lets the latest reading be typed again, so long as it counts and the watch hasn't been moved.
pub fn Job.reopen(edit self) {
  claim @stage
    == if old @stage is :timed(rest) and is_timed(@round, :full_wind, rest.position) {
      :resting(rest)
    } else {
      old @stage
    }

  claim identical(self, Job { ..old self, stage: @stage })

  if @stage is :timed(rest) and @round.counted(:full_wind).has(rest.position) {
    @stage = :resting(rest)
  }
}

pub fn Job.adjust(edit self, adjustment: Adjustment) {
  claim @earlier == old @earlier + [old @round]
  claim @round.opened_by == adjustment and @round.limits == old @round.limits

  // Neither a reading nor a countdown from before the adjustment can count after it.
  claim @round.readings.is_empty() and @round.replaced.is_empty()
  claim @stage == :in_hand and @wound_at is none

  fresh = Round { opened_by: adjustment, limits: @round.limits }
  @earlier.push(replace(edit @round, fresh))
  @wound_at = none
  @stage = :in_hand
}

pub fn Job.set_limits(edit self, limits: Limits) {
  claim identical(self, Job { ..old self, round: Round { ..old @round, limits }, stage: @stage })

  // New limits end a countdown or a correction only if they leave no use for it.
  claim if old @stage is :resting(rest) and not @has_use_for(rest) {
    @stage is not :resting(_)
  } else {
    @stage == old @stage
  }

  @round.limits = limits
  if @stage is :resting(rest) and @rest_in_hand() is none {
    @stage = if @reading_from(rest) is none { :in_hand } else { :timed(rest) }
  }
}
