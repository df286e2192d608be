// The form for a watch's name and limits, which serves both to add a watch and to change one.
import widgets/dialog
import ../bench
import ../rules/draft { Draft, Mistake }
import ../rules/kinds { Kind }
import ../rules/limits { everyday, fine, vintage }
import ../rules/positions { Position }
import ../rules/watch { Details }
import ../rules/wording { hours }

pub view LimitsDialog(
  title: Str,
  accept: Str,
  first: Details,
  is_practice: Bool = false,
  on.save: Details,
  on.close,
) {
  var name = first.name
  var draft = Draft(first.limits)
  var is_default = false
  var mistake: Mistake? = none

  task forget_mistake {
    restart on @draft

    @mistake = none
  }

  fn save() {
    chosen = @draft.limits() catch found {
      @mistake = found
      return
    }

    if @is_default { bench.set_defaults(chosen) }
    on.save(Details { name: @name, limits: chosen })
    on.close()
  }

  <dialog.AlertDialog aria-label={title} on.close={on.close()}>
    <form autocomplete="off" on.submit={save()}>
      <h2>{title}</h2>
      <label>
        "Name or ticket number"
        <input maxlength="60" placeholder="Mrs. Okafor’s Seamaster" value={edit @name}/>
      </label>
      <Presets draft={edit @draft}/>
      <Numbers draft={edit @draft}/>
      <Positions draft={edit @draft}/>

      // A practice watch never runs down, and its short settling time mustn't become the default.
      if not is_practice {
        <NextDayCheck draft={edit @draft}/>
        <label>
          <input type="checkbox" checked={edit @is_default}/>
          "Start new watches with these limits"
        </label>
      }
      if @mistake is some(mistake) { <p class="danger" role="alert">{mistake.message}</p> }
      <footer>
        <button type="button" on.click={on.close()}>"Cancel"</button>
        <button class="primary">{accept}</button>
      </footer>
    </form>
  </dialog.AlertDialog>
}

view Presets(edit draft: Draft) {
  <div class="segmented" role="group" aria-label="Suggested limits">
    for (label, preset) in [("Vintage", vintage), ("Everyday", everyday), ("Fine", fine)]
        key label {
      <button
        type="button"
        aria-pressed={@draft == @draft.with_suggested(preset)}
        on.click={@draft = @draft.with_suggested(preset)}
      >
        {label}
      </button>
    }
  </div>
}

view Numbers(edit draft: Draft) {
  <div class="numbers">
    <label>"Slowest rate (s/day)" <input value={edit @draft.low}/></label>
    <label>"Fastest rate (s/day)" <input value={edit @draft.high}/></label>
    <label>
      "Minimum amplitude (°)" <input inputmode="numeric" value={edit @draft.min_amplitude}/>
    </label>
    <label>
      "Settling time (s)" <input inputmode="numeric" value={edit @draft.settling_seconds}/>
    </label>
  </div>
}

view Positions(edit draft: Draft) {
  <fieldset>
    <legend>"Positions in a round"</legend>
    <div class="positions">
      for position in Position.all {
        <label>
          <input
            type="checkbox"
            checked={@draft.positions.has(position)}
            on.change={@draft.choose(position, checked)}
          />
          {position.label}
        </label>
      }
    </div>
  </fieldset>
}

view NextDayCheck(edit draft: Draft) {
  <label>
    <input type="checkbox" role="switch" checked={edit @draft.checks_next_day}/>
    "Next-day check, {hours(Kind.next_day.opens)} after winding"
  </label>
  <div class="numbers">
    <label>
      "Next-day minimum amplitude (°)"
      <input inputmode="numeric" value={edit @draft.min_next_day_amplitude}/>
    </label>
    <label>
      "Greatest drift (s/day)" <input inputmode="decimal" value={edit @draft.max_drift}/>
    </label>
  </div>
}
