// The current round's verdict, and the reasons for it.
import ../rules/job { Job }
import ../rules/verdict { Verdict, judge }
import ../rules/wording

pub view Advice(job: Job) {
  <div class="advice" role="status" data-tone={wording.tone(judge(job.round))}>
    <small>"Round {job.round_number()}"</small>
    <h2>{wording.headline(job.round)}</h2>
    for reason in wording.reasons(job.round) { <p>{reason}</p> }
  </div>
}

pub view VerdictBadge(verdict: Verdict) {
  <span class="badge {wording.tone(verdict)}">{wording.summary(verdict)}</span>
}
