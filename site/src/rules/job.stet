// The steps of regulating one watch: wind it, lay it down, wait, read it, and adjust it.
import json { Json }
import ./kinds { Kind, is_in_hours }
import ./limits { Limits }
import ./positions { Position }
import ./round { Adjustment, Reading, Round, is_timed, keeps_readings, logged }
import ./units { Amplitude, Rate }
import ./verdict { judge_full_wind }

// One spell of lying still in one position, and the kind of reading that it's for. `is_again` asks
// for another reading from a spell that has given one, so it's never taken for a correction.
pub data Rest { position: Position, since: Moment, kind: Kind = :full_wind, is_again: Bool = false }
pub Rest is Json { omits_defaults = true }

pub fn Rest.again(self) -> Rest { Rest { ..self, is_again: true } }

pub fn Rest.as_laid(self) -> Rest { Rest { ..self, is_again: false } }

// `in_hand` is a watch that isn't lying in any position. `resting` is one that's lying with a form
// open, or with a countdown to one, and `Job.form_for` says which form. `timed` is one that's still
// lying as it was read, so a typo can be mended, or the machine read again, without a new wait.
pub type Stage = in_hand | resting(Rest) | timed(Rest)
pub Stage is Json

// What a rest's form is for. `another_reading` is Read it again, and comes `after` a reading from
// the same rest unless the save has been damaged. `correction` is Fix a typo, which has no
// countdown.
pub type Form = first_reading | another_reading(after: Reading?) | correction(Reading)

// The reading whose numbers the form opens with.
pub fn Form.shown(self) -> Reading? {
  if self is :correction(mistyped) { mistyped } else { none }
}

pub type Refusal = not_wound | not_settled | moved | changed | out_of_hours | loses_wait

// Other files can read these fields, but can change them only by the steps below.
pub type Job {
  pub readonly earlier: List<Round>,
  pub readonly round: Round,
  pub readonly wound_at: Moment?,
  pub readonly stage: Stage,
}
  // Nothing is timed in a round until the watch has been wound for it.
  claim if @wound_at is none {
    @stage is :in_hand and @round.readings.is_empty() and @round.next_day_readings.is_empty()
  }
  // "Last wound" is when she last wound it. An adjustment clears it, and nothing else touches it.
  claim every method except [wind, adjust] { @wound_at == old @wound_at }
  // Only an adjustment ends a round, and only `record` puts a reading in one.
  claim every method except [adjust] {
    identical(@earlier, old @earlier) and @round.opened_by == old @round.opened_by
  }
  claim every method except [record, adjust] {
    identical(@round.readings, old @round.readings)
      and identical(@round.replaced, old @round.replaced)
      and identical(@round.next_day_readings, old @round.next_day_readings)
      and identical(@round.next_day_replaced, old @round.next_day_replaced)
  }
  claim every method except [adjust] { keeps_readings(old @round, @round) }
  claim every method except [set_limits] { @round.limits == old @round.limits }
  // Only laying the watch down says when a countdown began.
  claim every method except [lay] {
    if @stage is :resting(rest) | :timed(rest) { (old self).lies_in(rest.as_laid()) }
  }

pub Job is Json

pub spec fn Job.has_plotted(self, rest: Rest) -> Bool {
  not rest.is_again
    and @round.newest(rest.kind).get(rest.position) is some(reading)
    and reading.laid_at == rest.since
}

pub spec fn Job.lies_in(self, rest: Rest) -> Bool {
  @stage is :resting(current) | :timed(current) and current.as_laid() == rest
}

// This rest has given a reading, and the watch hasn't been moved since.
pub spec fn Job.lies_as_read(self, rest: Rest) -> Bool { @lies_in(rest) and @has_plotted(rest) }

// A watch that's laid down at `since` could give this kind of reading.
pub spec fn Job.could_time(self, kind: Kind, since: Moment) -> Bool {
  is_in_hours(kind, @wound_at, since.micros())
    and is_in_hours(kind, @wound_at, since.micros() + @round.limits.settling_seconds * 1_000_000)
    and if kind is :next_day {
      @round.limits.checks_next_day and judge_full_wind(@round) is :pass
    }
}

// Only a reading that counts can be corrected, and a position that has left the round can't be
// timed.
spec fn Job.has_use_for(self, rest: Rest) -> Bool {
  if @has_plotted(rest) { return is_timed(@round, rest.kind, rest.position) }
  @round.includes(rest.kind, rest.position) and @could_time(rest.kind, rest.since)
}

pub spec fn Job.awaits(self, rest: Rest, now: Moment) -> Bool {
  @stage == :resting(rest)
    and @has_use_for(rest)
    and (@has_plotted(rest) or is_in_hours(rest.kind, @wound_at, now.micros()))
}

pub spec fn Job.could_read_again(self, rest: Rest, now: Moment) -> Bool {
  @lies_as_read(rest)
    and @could_time(rest.kind, rest.since)
    and is_in_hours(rest.kind, @wound_at, now.micros())
}

pub fn Job.new(limits: Limits) -> Job {
  claim result.earlier.is_empty() and result.wound_at is none and result.round.limits == limits

  Job { earlier: [], round: Round { opened_by: none, limits }, wound_at: none, stage: :in_hand }
}

pub fn Job.round_number(self) -> Int { @earlier.size + 1 }

// Every round, from the first to the current one.
pub fn Job.rounds(self) -> List<Round> { @earlier + [@round] }

// Winding disturbs the balance, so it ends any countdown.
pub fn Job.wind(edit self, now: Moment) {
  claim identical(self, Job { ..old self, wound_at: now, stage: :in_hand })

  @wound_at = now
  @stage = :in_hand
}

// Starts the countdown from the top, even if the watch was in this position already.
pub fn Job.lay(edit self, position: Position, now: Moment) {
  claim succeeds == any kind: Kind { (old self).could_time(kind, now) }
  claim if succeeds {
    @stage is :resting(rest)
      and rest.position == position
      and rest.since == now
      and not rest.is_again
      and @could_time(rest.kind, now)
  }

  claim identical(self, Job { ..old self, stage: @stage })

  if @wound_at is none { fail Refusal.not_wound }
  kind = @kind_to_time(now) else fail Refusal.out_of_hours
  @stage = :resting(Rest { position, since: now, kind })
}

// The kind of reading that the watch would give, if she laid it down now.
pub fn Job.kind_to_time(self, now: Moment) -> Kind? {
  claim every kind: Kind { (result == kind) == @could_time(kind, now) }

  Kind.all.first_where(kind => @can_time(kind, now))
}

// It has to settle before the hours run out, too.
fn Job.can_time(self, kind: Kind, since: Moment) -> Bool {
  claim result == @could_time(kind, since)

  wound_at = @wound_at else return false
  kind.covers(since - wound_at)
    and kind.covers(since - wound_at + @settling_time())
    and @takes(kind)
}

// Whether the round accepts this kind of reading, once its hours have come.
pub fn Job.takes(self, kind: Kind) -> Bool {
  kind is :full_wind or (@round.limits.checks_next_day and judge_full_wind(@round) is :pass)
}

pub fn Job.pick_up(edit self) {
  claim identical(self, Job { ..old self, stage: :in_hand })

  @stage = :in_hand
}

// The rest whose countdown or form she should see. An earlier version of the page may have saved
// one that today's would have ended.
pub fn Job.open_rest(self, now: Moment) -> Rest? {
  claim every rest: Rest { (result == rest) == @awaits(rest, now) }

  :resting(rest) = @stage else return none
  if not @can_use(rest) { return none }
  if @form_for(rest) is :correction(_) { return rest }
  if rest.kind.covers(now - try @wound_at) { rest } else { none }
}

pub fn Job.form_for(self, rest: Rest) -> Form {
  claim (result is :another_reading(_)) == rest.is_again
  claim result.shown()
    == if @has_plotted(rest) { @round.newest(rest.kind).get(rest.position) } else { none }

  if rest.is_again { return :another_reading(after: @reading_from(rest)) }
  if @reading_from(rest) is some(mistyped) { :correction(mistyped) } else { :first_reading }
}

fn Job.can_use(self, rest: Rest) -> Bool {
  claim result == @has_use_for(rest)

  if @form_for(rest) is :correction(_) { return @round.counted(rest.kind).has(rest.position) }
  @round.includes(rest.kind, rest.position) and @can_time(rest.kind, rest.since)
}

pub fn Job.settling_time(self) -> Duration { Duration.from_seconds(@round.limits.settling_seconds) }

pub fn Job.time_left(self, rest: Rest, now: Moment) -> Duration {
  // The countdown that she sees ends just when `record` starts to accept a reading.
  spec waited = now.micros() - rest.since.micros()
  claim (result == 0s)
    == (waited >= @round.limits.settling_seconds * 1_000_000 or @has_plotted(rest))

  // A correction has had its wait, whatever the clock says now.
  if @form_for(rest) is :correction(_) { return 0s }
  max(0s, @settling_time() - (now - rest.since))
}

// The rest whose countdown is still running.
pub fn Job.countdown_at(self, now: Moment) -> Rest? {
  claim every rest: Rest {
    (result == rest)
      == (@awaits(rest, now)
        and not @has_plotted(rest)
        and now.micros() - rest.since.micros() < @round.limits.settling_seconds * 1_000_000)
  }

  rest = try @open_rest(now)
  if @time_left(rest, now) > 0s { rest } else { none }
}

// `rest` is the one that she was looking at as she typed. If the watch has been moved or adjusted
// since, perhaps in another tab, then the numbers belong to the past and are refused.
pub fn Job.record(edit self, rest: Rest, rate: Rate, amplitude: Amplitude, now: Moment) {
  spec waited = now.micros() - rest.since.micros()
  spec has_settled = waited >= old @round.limits.settling_seconds * 1_000_000
  spec is_correction = (old self).has_plotted(rest)
  claim succeeds == ((old self).awaits(rest, now) and (has_settled or is_correction))
  claim if fails { identical(self, old self) }
  claim if succeeds {
    @round.newest(rest.kind).get(rest.position) is some(reading)
      and reading.rate == rate
      and reading.amplitude == amplitude
      and reading.laid_at == rest.since
      and @stage == :timed(rest.as_laid())
      and if not is_correction {
        reading.taken_at == now and reading.settling_seconds == @round.limits.settling_seconds
      }
  }

  claim every kind: Kind {
    every other: Position {
      (kind == rest.kind and other == rest.position)
        or @round.newest(kind).get(other) == (old @round).newest(kind).get(other)
    }
  }

  // A new reading joins the end of its position's list, and a correction replaces nothing.
  claim every kind: Kind {
    every position: Position {
      if succeeds and not is_correction and (kind, position) == (rest.kind, rest.position) {
        @round.replaced_in(kind, position) == logged(old @round, kind, position)
      } else {
        @round.replaced_in(kind, position) == (old @round).replaced_in(kind, position)
      }
    }
  }

  claim identical(@earlier, old @earlier) and @round.limits == old @round.limits

  if @stage != :resting(rest) or not @can_use(rest) { fail Refusal.moved }
  if @open_rest(now) is none { fail Refusal.out_of_hours }
  if @time_left(rest, now) > 0s { fail Refusal.not_settled }
  form = @form_for(rest)
  reading = if form is :correction(mistyped) {
    Reading { ..mistyped, rate, amplitude }
  } else {
    Reading {
      rate,
      amplitude,
      laid_at: rest.since,
      settling_seconds: @round.limits.settling_seconds,
      taken_at: now,
    }
  }

  @round.plot(rest.kind, rest.position, reading, form is :correction(_))
  @stage = :timed(rest.as_laid())
}

// The latest reading that this rest has given, whether or not a form is open.
pub fn Job.reading_from(self, rest: Rest) -> Reading? {
  reading = try @round.newest(rest.kind).get(rest.position)
  if reading.laid_at == rest.since { reading } else { none }
}

// The rest that gave the latest reading, until the watch is moved.
pub fn Job.last_read(self) -> Rest? {
  claim every rest: Rest { (result == rest) == @lies_as_read(rest) }

  :resting(rest) | :timed(rest) = @stage else return none
  if @reading_from(rest) is none { none } else { rest.as_laid() }
}

// Lets the latest reading be typed again, so long as it counts and the watch hasn't been moved.
pub fn Job.reopen(edit self) {
  claim @stage
    == if (old self).last_read() is some(rest) and is_timed(@round, rest.kind, rest.position) {
      :resting(rest)
    } else {
      old @stage
    }

  claim identical(self, Job { ..old self, stage: @stage })

  if @last_read() is some(rest) and @round.counted(rest.kind).has(rest.position) {
    @stage = :resting(rest)
  }
}

// What she'd plot is a new reading, so unlike a correction it needs its kind's hours.
pub fn Job.can_read_again(self, now: Moment) -> Bool {
  claim result == any rest: Rest { @could_read_again(rest, now) }

  rest = @last_read() else return false
  wound_at = @wound_at else return false
  @can_time(rest.kind, rest.since) and rest.kind.covers(now - wound_at)
}

// Asks for another reading, whose wait runs from the same laying down.
pub fn Job.read_again(edit self, now: Moment) {
  claim succeeds == any rest: Rest { (old self).could_read_again(rest, now) }
  claim if succeeds {
    (old self).last_read() is some(rest) and @awaits(rest.again(), now)
  }

  claim identical(self, Job { ..old self, stage: @stage })

  rest = @last_read() else fail Refusal.moved
  if not @can_read_again(now) { fail Refusal.out_of_hours }
  @stage = :resting(rest.again())
}

// Closes the form of a correction or of another reading, and leaves the watch lying as it is.
pub fn Job.close_form(edit self) {
  claim @stage == if (old self).last_read() is some(rest) { :timed(rest) } else { old @stage }
  claim identical(self, Job { ..old self, stage: @stage })

  if @last_read() is some(rest) { @stage = :timed(rest) }
}

pub fn Job.adjust(edit self, adjustment: Adjustment) {
  claim @earlier == old @earlier + [old @round]
  claim @round.opened_by == adjustment and @round.limits == old @round.limits

  // Neither a reading nor a countdown from before the adjustment can count after it.
  claim @round.readings.is_empty() and @round.replaced.is_empty()
  claim @round.next_day_readings.is_empty() and @round.next_day_replaced.is_empty()
  claim @stage == :in_hand and @wound_at is none

  fresh = Round { opened_by: adjustment, limits: @round.limits }
  @earlier.push(replace(edit @round, fresh))
  @wound_at = none
  @stage = :in_hand
}

pub fn Job.set_limits(edit self, limits: Limits) {
  claim identical(self, Job { ..old self, round: Round { ..old @round, limits }, stage: @stage })

  // New limits end a countdown or a correction only if they leave no use for it.
  claim if old @stage is :resting(rest) and not @has_use_for(rest) {
    @stage is not :resting(_)
  } else {
    @stage == old @stage
  }

  @round.limits = limits
  if @stage is :resting(rest) and not @can_use(rest) {
    @stage = if @last_read() is some(plotted) { :timed(plotted) } else { :in_hand }
  }
}
