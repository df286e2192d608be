import json
import ./limits
import ./verdict { judge }

fn at(time: Duration) -> Moment { Moment.epoch() + time }

const dial_up = Rest { position: :dial_up, since: at(0s) }
const nudge = Adjustment { work: :slowed, note: "", made_at: at(1h) }

fn resting_job() -> Job {
  var job = Job(limits.everyday)
  job.wind(at(0s))
  job.lay(:dial_up, at(0s))
  job
}

fn time_well(edit job: Job, positions: [Position]) {
  job.wind(at(2h))
  for position in positions {
    job.lay(position, at(2h))
    job.record(Rest { position, since: at(2h) }, 20, 270, at(3h))
  }
}

test "a watch has to be wound before it's laid down" {
  var job = Job(limits.everyday)
  expect job.lay(:dial_up, at(0s)) fails :not_wound
}

test "a reading is accepted the moment that the settling time runs out, and only once" {
  var job = resting_job()
  expect job.record(dial_up, 40, 270, at(29_999ms)) fails :not_settled
  expect job.record(dial_up, 40, 270, at(-1h)) fails :out_of_hours
  job.record(dial_up, 40, 270, at(30s))
  expect job.record(dial_up, 50, 270, at(31s)) fails :moved
  expect job.round.readings.get(:dial_up)?.rate == 40
}

test "laying the watch down again starts the wait over" {
  var job = resting_job()
  job.lay(:dial_up, at(20s))
  expect job.record(dial_up, 40, 270, at(30s)) fails :moved
  expect job.time_left(Rest { position: :dial_up, since: at(20s) }, at(30s)) == 20s
}

test "a typo can be mended until the watch is moved" {
  var job = resting_job()
  job.record(dial_up, 400, 270, at(30s))
  job.reopen()
  job.record(dial_up, 40, 270, at(31s))
  job.pick_up()
  job.reopen()
  expect job.record(dial_up, 4, 270, at(32s)) fails :moved
  expect job.round.readings.get(:dial_up)?.rate == 40
}

test "a reading counts just while the settling time is no longer than its wait" {
  var job = resting_job()
  (waited, counts) = each((44_999ms, false), (45s, true))
  job.record(dial_up, 40, 270, at(waited))
  job.set_limits(Limits { ..limits.everyday, settling_seconds: 45 })
  job.reopen()
  expect job.round.counted(:full_wind).has(:dial_up) == counts
    and (job.stage is :resting(_)) == counts
}

test "a short reading can't be corrected, even if an earlier page saved it reopened" {
  var job = resting_job()
  job.record(dial_up, 400, 270, at(30s))
  job.set_limits(Limits { ..limits.everyday, settling_seconds: 45 })
  job = json.decode<Job>(json.encode(job).replace("timed", "resting"))
  expect job.record(dial_up, 40, 270, at(1h)) fails :moved
}

test "dropping a position ends its countdown, unless it has a reading" {
  var job = resting_job()
  has_reading = each(false, true)
  if has_reading { job.record(dial_up, 40, 270, at(30s)) }
  job.lay(:dial_up, at(1m))
  job.set_limits(Limits {
    ..limits.everyday,
    positions: [:crown_up],
    settling_seconds: each(30, 60),
  })

  expect (job.stage == :in_hand) != has_reading
}

test "good readings from either side of an adjustment don't add up to a pass" {
  var job = Job(limits.everyday)
  time_well(edit job, [:dial_up, :dial_down])
  job.adjust(nudge)
  time_well(edit job, [:crown_down, :crown_left, :crown_up])
  expect judge(job.round) == :unfinished
  time_well(edit job, [:dial_up, :dial_down])
  expect judge(job.round) == :pass
}

test "a saved job loads, unless a reading in it was taken too soon" {
  var job = resting_job()
  job.record(dial_up, 40, 270, at(30s))
  saved = json.encode(job)
  expect json.try_decode<Job>(saved) == job
  expect json.try_decode<Job>(saved.replace("00:00:30", "00:00:29")) is none
}

// Its check is on, and it was wound at 2 h and timed well.
fn checked_job() -> Job {
  var job = Job(Limits { ..limits.everyday, checks_next_day: true })
  time_well(edit job, limits.everyday.positions)
  job
}

fn lay_dial_up(edit job: Job, since_winding: Duration) -> Rest {
  job.lay(:dial_up, at(2h + since_winding))
  job.open_rest(at(2h + since_winding)) else panic("its countdown should have begun")
}

test "a watch is laid down only if it can settle within a kind's hours" {
  var job = checked_job()
  for run in [0s, 2h - 30s] { expect lay_dial_up(edit job, run).kind == :full_wind }
  for run in [24h, 28h - 30s] { expect lay_dial_up(edit job, run).kind == :next_day }
  for run in [-1us, 2h - 30s + 1us, 10h, 24h - 1us, 28h - 30s + 1us, 48h, 1_000_000h] {
    expect lay_dial_up(edit job, run) fails :out_of_hours
  }
}

test "a reading is plotted up to the very end of its hours, and corrected at any hour" {
  var job = checked_job()
  end = each(2h, 28h)
  rest = lay_dial_up(edit job, end - 1m)
  expect job.record(rest, 400, 270, at(2h + end + 1us)) fails :out_of_hours
  job.record(rest, 400, 270, at(2h + end))
  job.reopen()
  job.record(rest, 40, 270, at(2h + each(-1h, 1h, 25h, 99h)))
  expect job.round.newest(rest.kind).get(:dial_up)?.rate == 40
  expect job.round.replaced.is_empty() == (rest.kind is :next_day)
  expect job.round.next_day_replaced.is_empty() and json.try_decode<Job>(json.encode(job)) == job
}

test "a watch that's left lying since it was wound gives no next-day reading" {
  var job = checked_job()
  rest = lay_dial_up(edit job, 1h)
  expect job.record(rest, 20, 205, at(27h)) fails :out_of_hours
  expect job.record(Rest { ..rest, kind: :next_day }, 20, 205, at(27h)) fails :moved
}

test "a next-day countdown ends for good once new limits rule its reading out" {
  var job = checked_job()
  rest = lay_dial_up(edit job, 24h)
  was = job.round.limits
  job.set_limits(
    each(
      Limits { ..was, checks_next_day: false },
      Limits { ..was, min_amplitude: 271 },
      Limits { ..was, positions: Position.all },
      Limits { ..was, positions: [:crown_up] },
    )
  )

  job.set_limits(was)
  expect job.record(rest, 20, 205, at(27h)) fails :moved
}

fn rates_logged(job: Job) -> List<Rate> {
  readings = job.round.replaced_in(:full_wind, :dial_up) + job.round.readings.values()
  readings.map(reading => reading.rate)
}

test "reading it again adds a reading, even at the same instant and with the same numbers" {
  var job = resting_job()
  job.record(dial_up, 40, 270, at(30s))
  for _ in 0..2 {
    job.read_again(at(30s))
    job.record(dial_up.again(), 40, 270, at(30s))
  }

  expect rates_logged(job) == [40, 40, 40] and job.stage == :timed(dial_up)
}

test "numbers that were typed for a correction are never taken as a new reading, or the reverse" {
  var job = resting_job()
  job.record(dial_up, 40, 270, at(30s))
  job.read_again(at(1m))
  expect job.record(dial_up, 50, 270, at(1m)) fails :moved
  job.reopen()
  expect job.record(dial_up.again(), 50, 270, at(1m)) fails :moved
  expect rates_logged(job) == [40]
}

test "closing the form puts the job back as it was, and leaves a first countdown alone" {
  var job = resting_job()
  job.close_form()
  expect job == resting_job()
  expect job.read_again(at(1m)) fails :moved
  job.record(dial_up, 40, 270, at(30s))
  saved = json.encode(job)
  job.read_again(at(1m))
  expect json.try_decode<Job>(json.encode(job)) == job
  job.close_form()
  expect json.encode(job) == saved
}

test "reading it again waits out a settling time that was raised" {
  var job = resting_job()
  job.record(dial_up, 40, 270, at(30s))
  job.set_limits(Limits { ..limits.everyday, settling_seconds: 60 })
  job.read_again(at(50s))
  expect job.record(dial_up.again(), 50, 270, at(60s - 1us)) fails :not_settled
  job.record(dial_up.again(), 50, 270, at(60s))
  expect job.round.counted(:full_wind).get(:dial_up)?.rate == 50
}

test "it's read again up to the very end of its own kind's hours" {
  var job = checked_job()
  end = each(2h, 28h)
  rest = lay_dial_up(edit job, end - 1m)
  job.record(rest, 20, 270, at(2h + end))
  for run in [-1us, end + 1us, if end == 2h { 25h } else { 1h }, 1_000_000h] {
    expect job.read_again(at(2h + run)) fails :out_of_hours
  }

  job.read_again(at(2h + end))
  expect job.record(rest.again(), 30, 270, at(2h + end + 1us)) fails :out_of_hours
  job.record(rest.again(), 30, 270, at(2h + end))
  expect job.round.newest(rest.kind).get(:dial_up)?.rate == 30
}

test "new limits that rule out a next-day reading close its form, and leave the watch lying" {
  var job = checked_job()
  rest = lay_dial_up(edit job, 24h)
  job.record(rest, 20, 205, at(27h))
  job.read_again(at(27h))
  was = job.round.limits
  job.set_limits(
    each(Limits { ..was, checks_next_day: false }, Limits { ..was, min_amplitude: 271 })
  )
  expect job.stage == :timed(rest) and not job.can_read_again(at(27h))
  job.set_limits(was)
  expect job.can_read_again(at(27h))
}
