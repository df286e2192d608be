import router
import site
import widgets/dialog
import widgets/toasts
import widgets/tooltips
import ./bench
import ./chime
import ./rules/job { Job }
import ./rules/units { read_amplitude, read_rate }
import ./rules/watch { Watch }
import ./rules/watches { Bench }
import ./saving
import ./spare
import ./views/home { Home }
import ./views/workbench { Workbench }

// The built page then works from any folder.
const config = site.Config { base: "./" }

// These claims cover every handler and task on the page, including any that's added later.

// Only these can save. Each that changes the bench calls one function of rules/watches.stet, whose
// claims say what it keeps.
claim never uses Storage.set except [
  bench.add,
  bench.start_practice,
  bench.remove,
  bench.set_defaults,
  bench.perform,
  bench.discard,
  saving.join_unsaved_work,
  spare.keep,
  chime.toggle,
]

// The bench is never started over, and a job begins only with a new watch. It takes a yes to remove
// one, or to discard what was set aside.
claim never uses Bench.new except [saving.bench_in]
claim never uses Bench.restore except [saving.bench_in]
claim never uses Job.new except [Bench.add]
claim before Bench.remove(_, _) { dialog.confirm returned true }
claim before Bench.discard(_, _) { dialog.confirm returned true }

// It takes a yes, too, to wind a watch that's running down or due.
claim before Watch.perform(_, deed, _) {
  if deed is :wind_anyway { dialog.confirm returned true }
}

// Every time that a job notes is the clock's.
claim never uses Watch.perform except [bench.perform]
claim before Job.wind(_, now) { Clock.now returned now }
claim before Job.lay(_, _, now) { Clock.now returned now }
claim before Job.record(_, _, _, _, now) { Clock.now returned now }

claim before Job.adjust(_, adjustment) {
  any Clock.now returned now { adjustment.made_at == now }
}

// A reading's numbers come straight from the text that was read, each as its own kind.
claim before Job.record(_, _, rate, amplitude, _) {
  read_rate returned some(rate) and read_amplitude returned some(amplitude)
}

// The open watch is in the address, so Back works and each tab can have a watch of its own.
fn open_watch() -> Watch? { bench.find(try (try router.query("watch")).to_int()) }

view Page() {
  if open_watch() is some(watch) { <Workbench key={watch.id} watch={watch}/> } else { <Home/> }
  <dialog.ConfirmDialog/>
  <toasts.ToastList/>
  <tooltips.Tooltips/>
}
