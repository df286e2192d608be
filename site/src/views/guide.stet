// Shows how the watch should lie, and the one thing to do next.
import ../asking
import ../bench
import ../rules/watch { Watch }
import ../chime
import ../countdowns
import ../rules/job { Rest }
import ../rules/kinds { Kind }
import ../rules/positions { Position }
import ../rules/step { next_step }
import ../rules/wording { hours }
import ./conclusion { Conclusion }
import ./last_reading { LastReading }
import ./picture { Picture }
import ./position_strip { PositionStrip }
import ./timing_steps { Place, RunDown, Settle, Wind, Winding }

pub view Guide(watch: Watch, now: Moment, on.adjust) {
  var picked: Position? = none

  live step = next_step(watch.job, @picked, now)

  live follows_pick = match @step {
    :place(_, position) => @picked == position
    :wind(_) => @step != next_step(watch.job, none, now)
    else => false
  }

  live timer = countdowns.timer(watch, @step, on.set_back: lay_again(value))

  action wind() {
    skip if running

    // A position that she picked for the next day mustn't be timed at full wind instead.
    if @step.is_for_next_day() { @picked = none }
    if bench.perform(watch.id, :wind) != :loses_wait { return }
    is_sure = await asking.confirm(
      "Record a winding?",
      detail: "The {hours(Kind.next_day.opens)} until its next-day check will start over. "
        + "Your readings all stay.",
      accept: "Yes, I’ve wound it",
      decline: "No, keep waiting",
    )
    if is_sure { bench.perform(watch.id, :wind_anyway) } else { @picked = none }
  }

  fn lay(position: Position) {
    chime.prepare()

    // It's refused only if the hours have just run out, or another tab has changed the watch. The
    // guide then shows that.
    if bench.perform(watch.id, :lay(position)) is none { @picked = none }
  }

  // If it's too late for a new countdown, she has to wind, and is then sent back to this position.
  fn lay_again(rest: Rest) {
    chime.prepare()
    @picked = if countdowns.start_over(watch, rest) { none } else { rest.position }
  }

  fn read_again() {
    chime.prepare()  // Some of a countdown may be left, if she has raised the settling time.
    bench.perform(watch.id, :read_again)
  }

  // A pick ends a countdown. A watch that has been read stays as it lies until she lays it down.
  fn pick(position: Position) {
    if @step.position() == position { return }
    if @step is :settle(rest) {
      match watch.job.form_for(rest) {
        :first_reading | :another_reading(none) => bench.perform(watch.id, :pick_up)
        :another_reading(_) | :correction(_) => bench.perform(watch.id, :close_form)
      }
    }

    @picked = position
  }

  <section class="panel guide screen-only" aria-label="Guide">
    <PositionStrip
      job={watch.job}
      kind={watch.job.kind_to_time(now) else :full_wind}
      current={@step.position()}
      on.pick={pick(value)}
    />
    <Picture watch={watch} step={@step} time_left={@timer.time_left}/>
    <div class="step" tabindex="-1">
      if @step.is_for_next_day() { <span class="badge primary">"Next-day check"</span> }
      match @step {
        :wind(need) => <Wind key={need} job={watch.job} need={need} on.done={wind()}/>
        :place(_, position) => <Place key={position} position={position} on.done={lay(position)}/>
        :settle(rest) => <Settle
          key={rest}
          watch={watch}
          rest={rest}
          time_left={@timer.time_left}
          on.restart={lay_again(rest)}
        />
        :run_down(due) => <RunDown due={due}/>
        :conclude(verdict) => <Conclusion
          job={watch.job}
          verdict={verdict}
          on.adjust={on.adjust()}
        />
      }
      if @follows_pick {
        <button class="link" on.click={@picked = none}>"Never mind"</button>
      }
    </div>
    <footer>
      <LastReading watch={watch} now={now} on.read_again={read_again()}/>
      <Winding job={watch.job} on.wind={wind()}/>
    </footer>
  </section>
}
