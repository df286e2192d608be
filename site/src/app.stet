import router
import site
import widgets/dialog
import widgets/toasts
import widgets/tooltips
import ./bench
import ./rules/watch { Watch }
import ./views/home { Home }
import ./views/workbench { Workbench }

// The built page then works from any folder.
const config = site.Config { base: "./" }

// The open watch is in the address, so Back works and each tab can have a watch of its own.
fn open_watch() -> Watch? { bench.find(try (try router.query("watch")).to_int()) }

view Page() {
  if open_watch() is some(watch) { <Workbench key={watch.id} watch={watch}/> } else { <Home/> }
  <dialog.ConfirmDialog/>
  <toasts.ToastList/>
  <tooltips.Tooltips/>
}
