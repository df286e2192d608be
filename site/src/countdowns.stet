// Runs the countdowns, and keeps them whole when the device's clock is changed.
//
// A clock that's set back is looked for in two ways, since each misses what the other finds.
// `start_over_if_leapt` covers every running countdown on any screen, but needs an earlier look at
// the clock. `timer` needs none, so it also finds a clock that was set back while the page was
// hidden or closed, or after the watch had settled, but only for the watch that's open.
import tab
import ./bench
import ./rules/job { Rest }
import ./rules/step { Step }
import ./rules/watch { Watch }

// Browsers blur their clocks, so two of them can differ by a little with neither having been set.
const clock_blur = 500ms

data Look { now: Moment, steady: MonotonicTime }

// A device that has slept shows a leap too, though that time has really passed. So a hidden page
// trusts the clock, and keeps no look to compare it with.
var last_look: Look? = none

live resting = bench.watches.filter(watch => watch.job.stage is :resting(_))

// It also looks as each countdown ends, so that a leap just after that finds the watch settled.
task keep_looking {
  restart on @resting, tab.visible

  loop {
    now = start_over_if_leapt()
    if @last_look is none { return }
    var pause = 1s
    for watch in @resting {
      if watch.job.countdown_at(now) is some(rest) {
        pause = min(pause, watch.job.time_left(rest, now))
      }
    }

    await sleep(pause)
  }
}

// The time that's left of the open watch's countdown. It keeps its own time, which has been checked
// for leaps, so that a leap can't open the form even for a moment.
pub helper timer(watch: Watch, step: Step, on.set_back: Rest) {
  var checked_at = Clock.now()

  // `checked_at` can be a moment older than a countdown that has just begun.
  live whole_wait = watch.job.settling_time()

  pub live time_left = match step {
    :settle(rest) => min(watch.job.time_left(rest, @checked_at), @whole_wait)
    else => @whole_wait
  }

  task tick {
    restart on step, tab.visible

    :settle(rest) = step else return
    if watch.job.form_for(rest) is :correction(_) { return }
    loop {
      @checked_at = start_over_if_leapt()

      // The countdown would otherwise stall until the clock had come back to its beginning.
      if @checked_at < rest.since { on.set_back(rest) }
      waited = @checked_at - rest.since
      await sleep(waited.round_down(1s) + 1s - waited)
    }
  }
}

// If the clock has leapt since the last look, this starts over each countdown that it upset, and
// saves that. It returns the time that it checked.
fn start_over_if_leapt() -> Moment {
  look = Look { now: Clock.now(), steady: Clock.monotonic() }
  last = @last_look
  @last_look = if tab.visible and not @resting.is_empty() { look } else { none }
  before = last else return look.now
  has_leapt_forward = (look.now - before.now) - (look.steady - before.steady) > clock_blur
  if not has_leapt_forward and look.now >= before.now { return look.now }
  for watch in copy @resting {
    rest = watch.job.countdown_at(before.now) else continue
    if has_leapt_forward or look.now < rest.since <= before.now { start_over(watch, rest) }
  }

  look.now
}

// If it's too late for a new countdown, the old one still has to end, and this returns false.
pub fn start_over(watch: Watch, rest: Rest) -> ignorable Bool {
  is_in_time = watch.job.kind_to_time(Clock.now()) == rest.kind
  bench.perform(watch.id, if is_in_time { :lay(rest.position) } else { :pick_up })
  is_in_time
}
