// The screen for one watch.
import icons { Icon }
import ../bench { Watch }
import ../rules/limits { Limits }
import ../rules/units { signed }
import ./guide { Guide }
import ./limits_dialog { Details, LimitsDialog }

pub view Workbench(watch: Watch) {
  <main>
    <Heading watch={watch}/>
    <div class="halves">
      <Guide key={watch.job.round_number()} watch={watch}/>
    </div>
  </main>
}

view Heading(watch: Watch) {
  var is_editing = false

  <header>
    <a class="button ghost icon" href="./" aria-label="All watches">
      <Icon name={icons.arrow_left}/>
    </a>
    <hgroup>
      <h1>{watch.name}</h1>
      <LimitsLine limits={watch.job.round.limits}/>
    </hgroup>
    <div class="tools">
      <button on.click={@is_editing = true}><Icon name={icons.sliders_horizontal}/>"Limits"</button>
    </div>
  </header>
  if @is_editing {
    <LimitsDialog
      title="Limits for this watch"
      accept="Save"
      first={Details { name: watch.name, limits: watch.job.round.limits }}
      on.save={bench.revise(watch.id, value.name, value.limits)}
      on.close={@is_editing = false}
    />
  }
}

view LimitsLine(limits: Limits) {
  <p class="limits">
    "{signed(limits.band.low)} to {signed(limits.band.high)} s/day"
    " · at least {limits.min_amplitude}°"
    " · {limits.positions.size.with_noun("position", "positions")}"
    " · {limits.settling_seconds} s to settle"
  </p>
}
