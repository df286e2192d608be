// Works out the one thing that she should do next.
import ./job { Job, Rest }
import ./positions { Position }
import ./verdict { Verdict, judge }

pub type Step = wind | place(Position) | settle(Rest) | conclude(Verdict)

// `picked` is a position that she has asked for out of turn.
pub fn next_step(job: Job, picked: Position?) -> Step {
  // The guide never stops without a verdict to act on.
  claim if result is :conclude(shown) { shown == judge(job.round) and shown != :unfinished }

  if job.wound_at is none { return :wind }
  if job.stage is :resting(rest) { return :settle(rest) }
  if picked is some(position) { return :place(position) }
  verdict = judge(job.round)
  if verdict is :unfinished { :place(job.round.missing()[0]) } else { :conclude(verdict) }
}

pub fn Step.position(self) -> Position? {
  match self {
    :place(position) => position
    :settle(rest) => rest.position
    :wind | :conclude(_) => none
  }
}
