// Keeps the bench saved in the browser. If a save fails, this tab holds her work, and joins it to
// whatever other tabs save until there's room for all of it.
import browser
import storage
import ./moves
import ./rules/loading { load }
import ./rules/watches { Bench, join }

pub const key = "regulating-a-watch"

// The bench as this tab has it, with any unsaved work. Other files write it only through `change`.
// Its area outlasts a crash of the browser, which could otherwise lose the latest adjustment.
pub live slot = storage.slot(key, bench_in(none), from_text: text => bench_in(text), area: :unsent)

// After a failed save, this is the saved text that this tab's unsaved work was made from.
var base_text: Text? = none

// The change is made to the newest saved copy, unless this tab has unsaved work.
pub fn change<R: Owned, E>(make_change: pure fn(edit Bench) -> R fails E) -> R fails E {
  had_failed = @slot.has_failed
  outcome = @slot.change(make_change)
  if @slot.has_failed and not had_failed { @base_text = Storage.get(:unsent, key) }
  outcome
}

// After a failed save, only this tab has her work. Links within the page stay free, since removing
// an old watch is how she makes room.
task ask_before_closing {
  run while @slot.has_failed

  window.on_beforeunload(event => event.prevent_default())
}

// This comes after the handler that made the change, so that no id moves while that's using it.
task after_own_change {
  run while @slot.has_failed
  restart on @slot.value

  join_unsaved_work()
}

// A slot whose save has failed doesn't take in other tabs' saves, so this listens for them. Nothing
// reads it, since it listens just by being declared.
live listener = storage.watch(key, on.outside_change: after_outside_save())

// It waits because one click there can make two saves, and a save from here could undo the second.
action after_outside_save() {
  restart if running

  await sleep(100ms)
  if @slot.has_failed { join_unsaved_work() }
}

// If other tabs have saved meanwhile, this joins the unsaved work to theirs, and tries to save it.
fn join_unsaved_work() {
  text = Storage.get(:unsent, key)
  if text == @base_text { return }
  joined = join(theirs: bench_in(text), base: bench_in(@base_text), ours: @slot.value)
  @base_text = text
  @slot.set(joined.bench)
  moves.follow(joined)
}

fn bench_in(text: Str?) -> Bench { text.map(saved => load(saved)) else Bench() }
