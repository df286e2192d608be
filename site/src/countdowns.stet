// Keeps every watch's countdown whole when the clock leaps, whichever screen is showing.
import tab
import ./bench
import ./rules/job { Rest }
import ./rules/watch { Watch }

// Browsers blur their clocks, so two of them can differ by a little with neither having been set.
const clock_blur = 500ms

data Look { now: Moment, steady: MonotonicTime }

// A device that has slept shows a leap too, though that time has really passed. So a hidden page
// trusts the clock, and keeps no look to compare it with.
var last_look: Look? = none

live resting = bench.watches.filter(watch => watch.job.stage is :resting(_))

// It also looks as each countdown ends, so that a leap just after that finds the watch settled.
task keep_looking {
  restart on @resting, tab.visible

  loop {
    now = read_clock()
    if @last_look is none { return }
    var pause = 1s
    for watch in @resting {
      if watch.job.countdown_at(now) is some(rest) {
        pause = min(pause, watch.job.time_left(rest, now))
      }
    }

    await sleep(pause)
  }
}

// Gives the time to draw a countdown by, having first dealt with any leap since the last look.
pub fn read_clock() -> Moment {
  look = Look { now: Clock.now(), steady: Clock.monotonic() }
  last = @last_look
  @last_look = if tab.visible and not @resting.is_empty() { look } else { none }
  if last is some(before) { start_over_if_leapt(before, look) }
  look.now
}

fn start_over_if_leapt(before: Look, look: Look) {
  has_leapt_forward = (look.now - before.now) - (look.steady - before.steady) > clock_blur
  if not has_leapt_forward and look.now >= before.now { return }
  for watch in copy @resting {
    rest = watch.job.countdown_at(before.now) else continue
    if has_leapt_forward or look.now < rest.since <= before.now { start_over(watch, rest) }
  }
}

// If it's too late for a new countdown, the old one still has to end, and this returns false.
pub fn start_over(watch: Watch, rest: Rest) -> ignorable Bool {
  is_in_time = watch.job.kind_to_time(Clock.now()) == rest.kind
  bench.perform(watch.id, if is_in_time { :lay(rest.position) } else { :pick_up })
  is_in_time
}
