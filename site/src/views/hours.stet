// The present time, for what depends on the hours since a winding. A countdown needs more care, and
// has its own timer in countdowns.stet.
import tab
import ../rules/kinds { Kind }

// It ticks only while one of `windings` has a time.
pub helper ticking_clock(windings: List<Moment?>) {
  pub var now = Clock.now()

  // It looks often, since one long sleep would miss a clock that's been set, or a device that has
  // slept. It also looks at the very moment that a check could fall due.
  task tick {
    run while windings.any(winding => winding is not none)
    restart on windings, tab.visible

    due_times = windings.filter_map(winding => (try winding) + Kind.next_day.opens)
    loop {
      @now = Clock.now()
      var pause = if tab.visible { 1s } else { 1m }
      for due in due_times {
        if due > @now { pause = min(pause, due - @now) }
      }

      await sleep(pause)
    }
  }
}
