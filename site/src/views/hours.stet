// Keeps up with the clock, for what depends on the hours since a winding.
import tab

pub helper hours_since(wound_at: Moment?) {
  pub var now = Clock.now()

  // It looks often, since one long sleep would miss a clock that's been set, or a device that has
  // slept. Its ticks count from the winding, so one falls on the very moment that a check is due.
  task tick {
    restart on wound_at, tab.visible

    start = wound_at else return
    period = if tab.visible { 1s } else { 1m }
    loop {
      @now = Clock.now()
      run = @now - start
      await sleep(run.round_down(period) + period - run)
    }
  }
}
