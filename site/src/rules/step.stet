// Works out the one thing that she should do next.
import ./job { Job, Rest }
import ./kinds { Kind }
import ./positions { Position }
import ./round { is_timed }
import ./verdict { Verdict, judge }
import ./waiting { wait_at }

// What a winding is needed for.
pub type Need = new_round | full_wind | another_day

pub type Step =
  | wind(Need)
  | place(Kind, Position)
  | settle(Rest)
  | run_down(due: Moment)
  | conclude(Verdict)

spec fn belongs_to_round(job: Job, kind: Kind, position: Position) -> Bool {
  job.round.limits.positions.has(position) or job.round.newest(kind).has(position)
}

// `picked` is a position that she has asked for out of turn. She may have dropped it since.
pub fn next_step(job: Job, picked: Position?, now: Moment) -> Step {
  // The guide never stops without a verdict to act on, or a time to come back at.
  claim if result is :conclude(shown) { shown == judge(job.round) and shown != :unfinished }
  claim if result is :run_down(due) { wait_at(job, now) == :running_down(due) }

  claim (result == :wind(:new_round)) == (job.wound_at is none)
  claim every rest: Rest { (result == :settle(rest)) == job.awaits(rest, now) }

  // No step is ever about a position that's no part of the round, or a reading that it won't take.
  claim if result is :settle(rest) { belongs_to_round(job, rest.kind, rest.position) }
  claim if result is :place(kind, position) {
    belongs_to_round(job, kind, position) and job.could_time(kind, now)
  }

  spec is_asking = picked is some(wanted) and belongs_to_round(job, :full_wind, wanted)

  // Unless she asks, she's never sent to time a position twice, or once there's a verdict.
  claim if result is :place(kind, position) {
    if not is_asking {
      judge(job.round) is :unfinished and not is_timed(job.round, kind, position)
    } else {
      picked == position
    }
  }

  claim if is_asking { result is not :conclude(_) | :run_down(_) }

  // Nor is she told to wind a watch that could be timed as it is, or that's running down.
  claim if result is :wind(_) {
    every kind: Kind {
      if job.could_time(kind, now) {
        is_asking and picked is some(wanted) and not belongs_to_round(job, kind, wanted)
      }
    }
  }

  claim if result is :wind(_) and not is_asking { wait_at(job, now) is not some(:running_down(_)) }
  claim never panics

  if job.wound_at is none { return :wind(:new_round) }
  if job.open_rest(now) is some(rest) { return :settle(rest) }
  wait = wait_at(job, now)
  need: Need = if wait is some(:due | :missed) { :another_day } else { :full_wind }
  if picked is some(position) and job.round.includes(:full_wind, position) {
    kind = job.kind_to_time(now) else return :wind(need)
    return if job.round.includes(kind, position) {
      :place(kind, position)
    } else {
      :wind(:full_wind)
    }
  }

  verdict = judge(job.round)
  if verdict is not :unfinished { return :conclude(verdict) }
  if wait is some(:running_down(due)) { return :run_down(due) }
  kind = job.kind_to_time(now) else return :wind(need)
  :place(kind, job.round.missing(kind)[0])
}

pub fn Step.position(self) -> Position? {
  match self {
    :place(_, position) => position
    :settle(rest) => rest.position
    :wind(_) | :run_down(_) | :conclude(_) => none
  }
}

pub fn Step.is_for_next_day(self) -> Bool {
  match self {
    :wind(need) => need is :another_day
    :place(kind, _) => kind is :next_day
    :settle(rest) => rest.kind is :next_day
    :run_down(_) | :conclude(_) => false
  }
}
