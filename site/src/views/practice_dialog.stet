// Adjusts a practice watch. Here the page holds the tweezers too, so doing it is recording it.
import widgets/dialog
import ../bench
import ../rules/practice { Lever, Practice, describe_move }
import ../rules/verdict { judge }
import ../rules/watch { Watch }
import ../rules/wording
import ./regulator { Regulator }

const degrees_a_notch = 2

pub view PracticeDialog(watch: Watch, practice: Practice, on.close) {
  var lever: Lever = practice.lever
  var looks_inside = judge(watch.job.round) is :inspect(_)

  live notches = @lever - practice.lever

  fn record() {
    bench.perform(watch.id, :adjust_practice(@lever, @looks_inside))
    on.close()
  }

  <dialog.AlertDialog aria-label="Adjustment" on.close={on.close()}>
    <form on.submit={record()}>
      <hgroup>
        <h2>"Pick up the tweezers"</h2>
        <p>"Round {watch.job.round_number()}: {wording.headline(watch.job.round)}"</p>
      </hgroup>
      <div class="close-up"><Regulator angle={@lever * degrees_a_notch}/></div>
      <label>
        "Regulator"
        <input type="range" aria-label="Regulator" min="-15" max="15" value={edit @lever}/>
        <small>"Moved {describe_move(@notches)} (about 2 s/day each)"</small>
      </label>
      <label>
        <input type="checkbox" checked={edit @looks_inside}/>
        "Inspect the movement, and mend what’s wrong"
      </label>
      <footer>
        <button type="button" on.click={on.close()}>"Cancel"</button>
        <button class="primary" disabled={@notches == 0 and not @looks_inside}>
          "Start round {watch.job.round_number() + 1}"
        </button>
      </footer>
    </form>
  </dialog.AlertDialog>
}
