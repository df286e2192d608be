// Records what she did to the watch, which closes the round.
import widgets/dialog
import ../bench
import ../rules/round { Work }
import ../rules/verdict { Verdict, judge }
import ../rules/watch { Watch }

fn advised_work(verdict: Verdict) -> Work? {
  match verdict {
    :regulate(slide) => if slide.best < 0 { :slowed } else { :quickened }
    :inspect(_) => :inspected
    :unfinished | :pass => none
  }
}

pub view AdjustmentDialog(watch: Watch, on.close) {
  var work = advised_work(judge(watch.job.round))
  var note = ""

  live number = watch.job.round_number()
  live is_futile = judge(watch.job.round) is :inspect(_) and @work != :inspected

  fn record() {
    done = @work else return
    bench.perform(watch.id, :adjust(work: done, note: @note.trim()))
    on.close()
  }

  <dialog.AlertDialog aria-label="Adjustment" on.close={on.close()}>
    <form autocomplete="off" on.submit={record()}>
      <h2>"Record an adjustment"</h2>
      <fieldset>
        <legend>"What did you do?"</legend>
        for choice in Work.all {
          <label>
            <input type="radio" name="work" checked={@work == choice} on.change={@work = choice}/>
            {choice.label}
          </label>
        }
      </fieldset>
      if @is_futile {
        <p class="alert warning">
          "A nudge won’t cure this watch. If you’ve made one, do record it."
        </p>
      }
      <label>"Note (optional)" <input maxlength="120" value={edit @note}/></label>
      <p class="muted">
        "This closes round {@number} for good. Its dots turn pale, and no longer count."
      </p>
      <footer>
        <button type="button" on.click={on.close()}>"Cancel"</button>
        <button class="primary" disabled={@work is none}>"Start round {@number + 1}"</button>
      </footer>
    </form>
  </dialog.AlertDialog>
}
