// The screen for one watch.
import icons { Icon }
import ../bench
import ../rules/watch { Details, Watch }
import ../chime
import ../rules/limits { Limits }
import ../rules/wording { describe_limits }
import ./adjustment_dialog { AdjustmentDialog }
import ./advice { Advice }
import ./chart { Chart }
import ./guide { Guide }
import ./hours { ticking_clock }
import ./limits_dialog { LimitsDialog }
import ./logbook { Logbook }
import ./practice_dialog { PracticeDialog }

pub view Workbench(watch: Watch) {
  var is_adjusting = false

  live clock = ticking_clock([watch.job.wound_at])

  <main>
    <Heading watch={watch} on.adjust={@is_adjusting = true}/>
    <div class="halves">
      <Guide
        key={watch.job.round_number()}
        watch={watch}
        now={@clock.now}
        on.adjust={@is_adjusting = true}
      />
      <section class="panel stack" aria-label="Results">
        <Advice job={watch.job} now={@clock.now}/>
        <Chart job={watch.job}/>
      </section>
    </div>
    if watch.job.rounds().any(round => not round.readings.is_empty()) { <Logbook job={watch.job}/> }
  </main>
  if @is_adjusting {
    if watch.practice is some(practice) {
      <PracticeDialog watch={watch} practice={practice} on.close={@is_adjusting = false}/>
    } else {
      <AdjustmentDialog watch={watch} on.close={@is_adjusting = false}/>
    }
  }
}

view Heading(watch: Watch, on.adjust) {
  // While the form is open, this is what it opened with.
  var shown: Details? = none

  fn open_form() {
    @shown = Details { name: watch.name, limits: watch.job.round.limits }
  }

  <header>
    // Only the query changes, since a link to another path would load the page afresh.
    <a class="button ghost icon screen-only" href="?" aria-label="All watches">
      <Icon name={icons.arrow_left}/>
    </a>
    <hgroup>
      <h1>
        {watch.name}
        if watch.practice is not none { " " <span class="badge primary">"Practice"</span> }
      </h1>
      <LimitsLine limits={watch.job.round.limits}/>
    </hgroup>
    <div class="tools screen-only">
      <ChimeSwitch/>
      <button on.click={open_form()}><Icon name={icons.sliders_horizontal}/>"Limits"</button>
      <button on.click={on.adjust()}><Icon name={icons.wrench}/>"Record an adjustment"</button>
    </div>
  </header>
  if @shown is some(shown) {
    <LimitsDialog
      title="Limits for this watch"
      accept="Save"
      first={shown}
      is_practice={watch.practice is not none}
      on.save={bench.perform(watch.id, :revise(shown, value))}
      on.close={@shown = none}
    />
  }
}

view ChimeSwitch() {
  <button
    class="ghost icon"
    aria-label="Chime when settled"
    data-tip="Chime when settled"
    aria-pressed={chime.is_on}
    on.click={chime.toggle()}
  >
    <Icon name={if chime.is_on { icons.bell } else { icons.bell_off }}/>
  </button>
}

view LimitsLine(limits: Limits) {
  <p class="limits">
    for index, limit in describe_limits(limits) key index {
      if index > 0 { " · " }
      <span>{limit}</span>
    }
  </p>
}
