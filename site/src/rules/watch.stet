// One watch, and all that can be done to it.
import json { Json }
import ./job { Job, Refusal, Rest }
import ./kinds { Kind, is_in_hours }
import ./limits { Limits }
import ./positions { Position }
import ./practice { Lever, Practice }
import ./round { Adjustment, Reading, Work, is_timed, keeps_readings, logged }
import ./units { Amplitude, Rate }
import ./waiting { wait_at }

pub data Details { name: Text, limits: Limits }

// What a view may ask for. None holds a job or the present time, so a view can't supply its own.
// `shown` is what a form opened with, which for a new reading is nothing.
pub type Deed =
  | wind
  | wind_anyway
  | lay(Position)
  | pick_up
  | record(rest: Rest, shown: Reading?, rate: Rate, amplitude: Amplitude)
  | reopen
  | read_again
  | close_form
  | adjust(work: Work, note: Text)
  | adjust_practice(lever: Lever, looks_inside: Bool)
  | revise(shown: Details, chosen: Details)

pub type Watch {
  pub readonly key id: Int,
  pub readonly name: Text,
  pub readonly job: Job,
  pub readonly practice: Practice?,
}
  claim every method { keeps_history(old self, self) }
  // A practice watch never changes pace within a round.
  claim every method {
    @practice == old @practice or starts_fresh_round(old @job, @job)
  }

pub Watch is Json

spec fn starts_fresh_round(was: Job, job: Job) -> Bool {
  identical(job.earlier, was.earlier + [was.round])
    and job.round.readings.is_empty()
    and job.round.next_day_readings.is_empty()
    and job.stage is :in_hand
    and job.wound_at is none
}

spec fn stays_in_round(was: Job, job: Job) -> Bool {
  identical(job.earlier, was.earlier) and keeps_readings(was.round, job.round)
}

// It's the same watch, and it has lost no round, nor any reading or its time.
pub spec fn keeps_history(was: Watch, watch: Watch) -> Bool {
  watch.id == was.id
    and watch.practice?.lesson == was.practice?.lesson
    and (stays_in_round(was.job, watch.job) or starts_fresh_round(was.job, watch.job))
}

spec fn has_settled(job: Job, since: Moment, now: Moment) -> Bool {
  now.micros() - since.micros() >= job.round.limits.settling_seconds * 1_000_000
}

spec fn has_wait_to_lose(job: Job, now: Moment) -> Bool {
  wait_at(job, now) is some(wait) and wait is not :missed
}

pub fn Watch.new(id: Int, name: Str, limits: Limits, practice: Practice?) -> Watch {
  claim result.id == id and result.job == Job(limits) and result.practice == practice

  Watch { id, name: name_or_number(name, id), job: Job(limits), practice }
}

pub fn Watch.with_id(self, id: Int) -> Watch { Watch { ..self, id } }

pub fn Watch.as_copy(self) -> Watch { Watch { ..self, name: "{@name} (copy)" } }

pub fn Watch.perform(edit self, deed: Deed, now: Moment) {
  claim if fails { identical(self, old self) }
  claim succeeds == match deed {
    :wind => not has_wait_to_lose(old @job, now)
    :lay(_) => any kind: Kind { (old @job).could_time(kind, now) }
    :record(rest, shown, _, _) => (old @job).awaits(rest, now)
      and (old @job).form_for(rest).shown() == shown
      and (has_settled(old @job, rest.since, now) or (old @job).has_plotted(rest))
    :read_again => any rest: Rest { (old @job).could_read_again(rest, now) }
    else => true
  }

  // Each deed does what it says, and any time that it notes is `now`.
  claim if succeeds {
    match deed {
      :wind | :wind_anyway => @job.wound_at == now and @job.stage is :in_hand
      :lay(position) => @job.stage is :resting(rest)
        and (rest.position, rest.since) == (position, now)
        and @job.could_time(rest.kind, now)
      :pick_up => @job.stage is :in_hand
      :record(rest, _, rate, amplitude) => @job.round.newest(rest.kind).get(rest.position)
          is some(reading)
        and (reading.rate, reading.amplitude) == (rate, amplitude)
        and (reading.taken_at == now or (old @job).has_plotted(rest))
        and @job.lies_as_read(rest.as_laid())
      :reopen => if (old @job).last_read() is some(rest) {
        if is_timed(@job.round, rest.kind, rest.position) { @job.stage == :resting(rest) }
      }
      :read_again => (old @job).last_read() is some(rest) and @job.awaits(rest.again(), now)
      :close_form => if (old @job).last_read() is some(rest) { @job.stage == :timed(rest) }
      :adjust(work, note) => starts_fresh_round(old @job, @job)
        and @job.round.opened_by == Adjustment { work, note, made_at: now }
      :adjust_practice(lever, looks_inside) => {
        if old @practice is some(was) and (looks_inside or lever != was.lever) {
          starts_fresh_round(old @job, @job) and @practice?.lever == lever
        } else {
          identical(self, old self)
        }
      }
      :revise(shown, chosen) =>
        @job.round.limits == (old @job).round.limits.revised(shown.limits, chosen.limits)
    }
  }

  // And it does no other deed's work.
  claim if deed is not :revise(_, _) {
    @job.round.limits == old @job.round.limits and @name == old @name
  }

  claim if deed is not :adjust(_, _) | :adjust_practice(_, _) {
    stays_in_round(old @job, @job)
      and (deed is :wind | :wind_anyway or @job.wound_at == old @job.wound_at)
  }

  // Whatever the deed, no countdown is backdated.
  claim if @job.stage is :resting(rest) | :timed(rest) {
    rest.since == now or (old @job).lies_in(rest.as_laid())
  }

  // The latest reading stays at hand, to correct or to read again, until the watch is disturbed.
  claim if deed is :reopen | :read_again | :close_form | :revise(_, _) {
    @job.last_read() == (old @job).last_read()
  }

  // Opening or closing the form to read it again changes no reading.
  claim if deed is :read_again | :close_form { identical(@job.round, old @job.round) }

  // What she then plots is added to the logbook, where all else stays just as it was.
  claim if succeeds and deed is :record(rest, _, _, _) and rest.is_again {
    identical(@job.earlier, old @job.earlier) and every kind: Kind {
      every position: Position {
        if (kind, position) == (rest.kind, rest.position) {
          @job.round.replaced_in(kind, position) == logged(old @job.round, kind, position)
            and @job.round.newest(kind).get(position) is some(reading)
            and (reading.laid_at, reading.taken_at) == (rest.since, now)
        } else {
          @job.round.replaced_in(kind, position) == (old @job).round.replaced_in(kind, position)
            and @job.round.newest(kind).get(position) == (old @job).round.newest(kind).get(position)
        }
      }
    }
  }

  // Nor does a reading get into a round before it has settled, or outside its kind's hours. So a
  // watch that has run down never overwrites what it read at full wind.
  claim every kind: Kind {
    every position, reading in @job.round.newest(kind) {
      if (old @job).round.newest(kind).get(position) != reading {
        deed is :record(rest, _, _, _)
          and old @job.stage == :resting(rest)
          and rest.as_laid() == Rest { position, since: reading.laid_at, kind }
          and if (old @job).has_plotted(rest) {
            is_timed(old @job.round, kind, position)
          } else {
            has_settled(old @job, rest.since, now)
              and is_in_hours(kind, @job.wound_at, rest.since.micros())
              and is_in_hours(kind, @job.wound_at, now.micros())
          }
      }
    }
  }

  // Whatever the deed, a reading leaves the logbook only for a correction of the one that she saw.
  claim if deed is not :adjust(_, _) | :adjust_practice(_, _) {
    every kind: Kind {
      every position, was in (old @job).round.newest(kind) {
        logged(@job.round, kind, position).has(was)
          or (deed is :record(_, shown, _, _) and shown == was)
      }
    }
  }

  // A plotted reading's numbers can be typed again only by Fix a typo, or if the clock were to give
  // a second rest the very instant of the first.
  claim if @job.stage is :resting(rest) and @job.has_plotted(rest) {
    deed is :reopen or old @job.stage == :resting(rest) or rest.since == now
  }

  match deed {
    :wind if wait_at(@job, now) is some(:running_down(_) | :due) => fail Refusal.loses_wait
    :wind | :wind_anyway => @job.wind(now)
    :lay(position) => @job.lay(position, now)
    :pick_up => @job.pick_up()
    :record(rest, shown, rate, amplitude) => {
      if @job.stage == :resting(rest) and @job.form_for(rest).shown() != shown {
        fail Refusal.changed
      }

      @job.record(rest, rate, amplitude, now)
    }
    :reopen => @job.reopen()
    :read_again => @job.read_again(now)
    :close_form => @job.close_form()
    :adjust(work, note) => @job.adjust(Adjustment { work, note, made_at: now })
    :adjust_practice(lever, looks_inside) => if edit @practice is some(practice) {
      @job.adjust(practice.work_on(lever, looks_inside, now) else return)
    }
    :revise(shown, chosen) => {
      if chosen.name != shown.name { @name = name_or_number(chosen.name, @id) }
      @job.set_limits(@job.round.limits.revised(shown.limits, chosen.limits))
    }
  }
}

fn name_or_number(name: Str, id: Int) -> Text {
  if name.is_blank() { "Watch {id}" } else { name.trim() }
}
