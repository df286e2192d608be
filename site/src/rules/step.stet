// Works out the one thing that she should do next.
import ./job { Job, Rest }
import ./positions { Position }
import ./round { is_timed }
import ./verdict { Verdict, judge }

pub type Step = wind | place(Position) | settle(Rest) | conclude(Verdict)

spec fn belongs_to_round(job: Job, position: Position) -> Bool {
  job.round.limits.positions.has(position) or job.round.readings.has(position)
}

// `picked` is a position that she has asked for out of turn. She may have dropped it since.
pub fn next_step(job: Job, picked: Position?) -> Step {
  // The guide never stops without a verdict to act on.
  claim if result is :conclude(shown) { shown == judge(job.round) and shown != :unfinished }

  claim (result is :wind) == (job.wound_at is none)
  claim every rest: Rest { (result == :settle(rest)) == job.awaits(rest) }

  // No step is ever about a position that's no part of the round.
  claim if result.position() is some(position) { belongs_to_round(job, position) }

  spec is_asking = picked is some(wanted) and belongs_to_round(job, wanted)

  // Unless she asks, she's never sent to time a position twice, or once there's a verdict.
  claim if result is :place(position) {
    if not is_asking {
      judge(job.round) is :unfinished and not is_timed(job.round, :full_wind, position)
    } else {
      picked == position
    }
  }

  claim if is_asking { result is not :conclude(_) }
  claim never panics

  if job.wound_at is none { return :wind }
  if job.rest_in_hand() is some(rest) { return :settle(rest) }
  if picked is some(position) and job.round.includes(:full_wind, position) {
    return :place(position)
  }

  verdict = judge(job.round)
  if verdict is :unfinished { :place(job.round.missing(:full_wind)[0]) } else { :conclude(verdict) }
}

pub fn Step.position(self) -> Position? {
  match self {
    :place(position) => position
    :settle(rest) => rest.position
    :wind | :conclude(_) => none
  }
}
