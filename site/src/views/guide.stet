// Shows how the watch should lie, and the one thing to do next.
import ../bench { Watch }
import ../chime
import ../rules/job { Job, Rest }
import ../rules/positions { Position }
import ../rules/verdict { judge }
import ./conclusion { Conclusion }
import ./position_strip { PositionStrip }
import ./practice_machine { PracticeMachine }
import ./regulator { Regulator }
import ./timing_steps { LastReading, Place, Settle, Wind, Winding }
import ./watch_drawing { WatchDrawing }
import ./watch_sides { Mood }

type Step = wind | place(Position) | settle(Rest) | conclude

// `picked` is a position that she has asked for out of turn.
fn next_step(job: Job, picked: Position?) -> Step {
  if job.wound_at is none { return :wind }
  if job.stage is :resting(rest) { return :settle(rest) }
  if picked is some(position) { return :place(position) }
  if judge(job.round) is :inspect(_) { return :conclude }
  :place(job.round.missing().first() else return :conclude)
}

pub view Guide(watch: Watch, on.adjust) {
  var picked: Position? = none
  var now = Clock.now()

  live verdict = judge(watch.job.round)
  live step = next_step(watch.job, @picked)
  live position: Position? = match @step {
    :place(position) => position
    :settle(rest) => rest.position
    :wind | :conclude => none
  }

  // `now` can be a moment older than a countdown that has just begun.
  live whole_wait = watch.job.settling_time()
  live time_left = match @step {
    :settle(rest) => min(watch.job.time_left(rest, @now), @whole_wait)
    else => @whole_wait
  }

  live mood: Mood = match @step {
    :settle(_) if @time_left > 0s => :asleep
    :conclude if @verdict is :pass => :delighted
    :conclude if @verdict is :inspect(_) => :worried
    else => :awake
  }

  task count_down {
    restart on @step

    :settle(rest) = @step else return
    loop {
      @now = Clock.now()

      // If the clock is set back, the countdown would otherwise stall until it had caught up.
      if @now < rest.since { lay(rest.position) }
      waited = @now - rest.since
      await sleep(waited.round_down(1s) + 1s - waited)
    }
  }

  fn wind() {
    moment = Clock.now()
    bench.change(watch.id, it => it.job.wind(moment))
  }

  fn lay(position: Position) {
    moment = Clock.now()
    @picked = none
    chime.prepare()

    // It's refused only if another tab has begun a new round, which this one then shows.
    bench.change(watch.id, it => it.job.lay(position, moment)) catch _ { bench.refresh() }
  }

  fn pick(position: Position) {
    if @position == position { return }
    if @step is :settle(_) { bench.change(watch.id, it => it.job.pick_up()) }
    @picked = position
  }

  <section class="panel guide screen-only" aria-label="Guide">
    <PositionStrip job={watch.job} current={@position} on.pick={pick(value)}/>
    <div class="picture">
      if @step is :conclude and @verdict is :regulate(slide) {
        <Regulator angle={if slide.best < 0 { -15 } else { 15 }} is_nudging={true}/>
      } else {
        <WatchDrawing
          position={@position else :crown_right}
          mood={@mood}
          settled={1.0 - @time_left.float_seconds() / @whole_wait.float_seconds()}
          is_winding={@step is :wind}
        />
      }
      if watch.practice is some(practice) and @step is :settle(rest) {
        <PracticeMachine
          display={practice.display(rest.position, @time_left)}
          is_steady={@time_left == 0s}
        />
      }
    </div>
    <div class="step" tabindex="-1">
      match @step {
        :wind => <Wind job={watch.job} on.done={wind()}/>
        :place(position) => <Place key={position} position={position} on.done={lay(position)}/>
        :settle(rest) => <Settle
          key={rest.since.ms()}
          watch={watch}
          rest={rest}
          time_left={@time_left}
          on.restart={lay(rest.position)}
        />
        :conclude => <Conclusion verdict={@verdict} on.adjust={on.adjust()}/>
      }
      if @step is :place(_) and @picked is not none {
        <button class="link" on.click={@picked = none}>"Never mind"</button>
      }
    </div>
    <footer>
      <LastReading watch={watch}/>
      <Winding job={watch.job} on.wind={wind()}/>
    </footer>
  </section>
}
