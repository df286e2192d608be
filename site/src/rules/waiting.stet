// Where a watch stands while only its next-day readings keep it from passing.
import ./job { Job }
import ./kinds { Kind, is_in_hours }
import ./verdict { judge, judge_full_wind }

pub type Wait = running_down(due: Moment) | due | missed

pub fn wait_at(job: Job, now: Moment) -> Wait? {
  claim (result is not none)
    == (judge_full_wind(job.round) is :pass and judge(job.round) is :unfinished)
  claim if result is some(wait) and job.wound_at is some(wound_at) {
    match wait {
      :running_down(due) => now - wound_at < 24h and due == wound_at + 24h
      :due => is_in_hours(:next_day, wound_at, now.micros())
      :missed => now - wound_at > 28h
    }
  }

  if not is_waiting(job) { return none }
  wait_since(try job.wound_at, now)
}

pub fn wait_since(wound_at: Moment, now: Moment) -> Wait {
  if now - wound_at < Kind.next_day.opens { return :running_down(wound_at + Kind.next_day.opens) }
  if Kind.next_day.covers(now - wound_at) { :due } else { :missed }
}

pub fn is_waiting(job: Job) -> Bool { job.takes(:next_day) and judge(job.round) is :unfinished }
