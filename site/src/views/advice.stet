// The current round's verdict, and the reasons for it.
import locale
import ../rules/job { Job }
import ../rules/kinds { Kind }
import ../rules/verdict { Verdict, judge }
import ../rules/waiting { Wait, wait_at }
import ../rules/wording

fn explain(wait: Wait, wound_at: Moment) -> Text {
  end = locale.date_time(wound_at + Kind.next_day.closes)
  match wait {
    :running_down(due) => "It’s fine at full wind. Its check is due on {locale.date_time(due)}."
    :due => "It has run for a day. You have until {end}."
    :missed => "The hours for its check ended on {end}."
  }
}

pub view Advice(job: Job, now: Moment) {
  live wait = wait_at(job, now)
  live tone = @wait.map(wording.wait_tone) else wording.tone(judge(job.round))

  <div class="advice" role="status" data-tone={@tone}>
    <small>"Round {job.round_number()}"</small>
    if @wait is some(wait) and job.wound_at is some(wound_at) {
      <h2>{wording.wait_title(wait)}</h2>
      <p>{explain(wait, wound_at)}</p>
      <p>{wording.still_to_time(job.round, :next_day)}</p>
    } else {
      <h2>{wording.headline(job.round)}</h2>
      for reason in wording.reasons(job.round) { <p>{reason}</p> }
    }
  </div>
}

pub view VerdictBadge(verdict: Verdict) {
  <span class="badge {wording.tone(verdict)}">{wording.summary(verdict)}</span>
}
