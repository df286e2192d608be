// Shows how the watch should lie, and the one thing to do next.
import tab
import ../bench
import ../rules/watch { Watch }
import ../chime
import ../rules/positions { Position }
import ../rules/step { next_step }
import ./conclusion { Conclusion }
import ./picture { Picture }
import ./position_strip { PositionStrip }
import ./timing_steps { LastReading, Place, Settle, Wind, Winding }

// Browsers blur their clocks, so two of them can differ by a little with neither having been set.
const clock_blur = 500ms

pub view Guide(watch: Watch, on.adjust) {
  var picked: Position? = none
  var now = Clock.now()

  live step = next_step(watch.job, @picked)

  // `now` can be a moment older than a countdown that has just begun.
  live whole_wait = watch.job.settling_time()
  live time_left = match @step {
    :settle(rest) => min(watch.job.time_left(rest, @now), @whole_wait)
    else => @whole_wait
  }

  task count_down {
    restart on @step, tab.visible

    :settle(rest) = @step else return
    @now = Clock.now()
    loop {
      // If the clock is set back, the countdown would otherwise stall until it had caught up.
      if @now < rest.since { lay(rest.position) }
      waited = @now - rest.since
      tick_start = Clock.monotonic()
      await sleep(waited.round_down(1s) + 1s - waited)
      expected = @now + (Clock.monotonic() - tick_start)
      @now = Clock.now()

      // If it's set forward, the countdown would end too soon. A device that has slept shows the
      // same leap, though that time has really passed, so a hidden page trusts the clock.
      has_leapt = tab.visible and @now - expected > clock_blur
      if has_leapt and waited < @whole_wait { lay(rest.position) }
    }
  }

  fn wind() { bench.perform(watch.id, :wind) }

  fn lay(position: Position) {
    @picked = none
    chime.prepare()

    // It's refused only if another tab has begun a new round, which this one then shows.
    bench.perform(watch.id, :lay(position))
  }

  fn pick(position: Position) {
    if @step.position() == position { return }
    if @step is :settle(_) { bench.perform(watch.id, :pick_up) }
    @picked = position
  }

  <section class="panel guide screen-only" aria-label="Guide">
    <PositionStrip job={watch.job} current={@step.position()} on.pick={pick(value)}/>
    <Picture watch={watch} step={@step} time_left={@time_left}/>
    <div class="step" tabindex="-1">
      match @step {
        :wind => <Wind job={watch.job} on.done={wind()}/>
        :place(position) => <Place key={position} position={position} on.done={lay(position)}/>
        :settle(rest) => <Settle
          key={rest.since.ms()}
          watch={watch}
          rest={rest}
          time_left={@time_left}
          on.restart={lay(rest.position)}
        />
        :conclude(verdict) => <Conclusion verdict={verdict} on.adjust={on.adjust()}/>
      }
      if @step is :place(position) and @picked == position {
        <button class="link" on.click={@picked = none}>"Never mind"</button>
      }
    </div>
    <footer>
      <LastReading watch={watch}/>
      <Winding job={watch.job} on.wind={wind()}/>
    </footer>
  </section>
}
