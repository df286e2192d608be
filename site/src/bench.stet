// Keeps the bench saved in the browser. Each change is made to the newest saved copy.
import browser
import json { Json }
import router
import storage
import widgets/toasts
import ./rules/job { Refusal }
import ./rules/limits { Limits }
import ./rules/loading { load }
import ./rules/practice { Lesson }
import ./rules/watch { Deed, Watch }
import ./rules/watches { Bench, Moved, join }

const bench_key = "regulating-a-watch"
const spare_key = "regulating-a-watch-set-aside"

// This area outlasts a crash of the browser, which could otherwise lose the latest adjustment.
live saved = storage.slot(bench_key, Bench(), from_text: read_save, area: :unsent)

// After a failed save, this is the saved text that this tab's unsaved work was made from.
var base_text: Text? = none

// Counts the times that an id has come to mean another watch.
pub var renumberings = 0

data Spare is Json { texts: List<Text> }

// What's set aside is saved with the bench, so that no save can drop it. It's also copied here,
// where further damage to the bench can't reach it.
live spare = storage.slot(
  spare_key,
  Spare { texts: [] },
  from_text: text => read_spare(text),
  area: :unsent,
  shows_notice: false,
)

pub live watches = @saved.value.watches
pub live defaults = @saved.value.defaults
pub live set_aside = @spare.value.texts + @uncopied

live uncopied = @saved.value.set_aside.filter(text => not @spare.value.texts.has(text))

fn read_save(text: Str) -> Bench? { load(text) }

fn read_spare(text: Str) -> Spare { json.try_decode<Spare>(text) else Spare { texts: [text] } }

// This doesn't follow the spare, or it would put back what another tab is discarding.
task keep_spare {
  restart on @saved.value.set_aside

  if not @uncopied.is_empty() { copy_to_spare(@uncopied) }
}

fn copy_to_spare(texts: [Text]) { change_spare(kept => kept.add(texts)) }

fn Spare.add(edit self, texts: [Text]) { @texts.append(texts.filter(text => not @texts.has(text))) }

// Once a slot's save has failed, its `change` won't save over another tab's, nor take that in.
fn change_spare(make_change: pure fn(edit Spare)) {
  if not @spare.has_failed { return @spare.change(make_change) }
  var kept = Storage.get(:unsent, spare_key).map(read_spare) else Spare { texts: [] }
  kept.add(@spare.value.texts)
  make_change(edit kept)
  @spare.set(kept)
}

// After a failed save, only this tab has her work. Links within the page stay free, since removing
// an old watch is how she makes room.
task ask_before_closing {
  run while @saved.has_failed

  window.on_beforeunload(event => event.prevent_default())
}

fn change<R: Owned, E>(make_change: pure fn(edit Bench) -> R fails E) -> R fails E {
  had_failed = @saved.has_failed
  outcome = @saved.change(make_change)
  if @saved.has_failed and not had_failed { @base_text = Storage.get(:unsent, bench_key) }
  outcome
}

// This comes after the handler that made the change, so that no id moves while that's using it.
task catch_up_after_own_change {
  run while @saved.has_failed
  restart on @saved.value

  catch_up()
}

live other_tabs = storage.watch(bench_key, on.outside_change: catch_up_shortly())

// One click there can make two saves, and a save from here could undo the second.
action catch_up_shortly() {
  restart if running

  await sleep(100ms)
  if @saved.has_failed { catch_up() }
}

// Joins this tab's unsaved work to what other tabs have saved meanwhile, and tries to save it all.
fn catch_up() {
  text = Storage.get(:unsent, bench_key)
  if text == @base_text { return }
  joined = join(theirs: bench_in(text), base: bench_in(@base_text), ours: @saved.value)
  @base_text = text
  @saved.set(joined.bench)
  follow(joined.moved)
}

fn bench_in(text: Text?) -> Bench { text.map(saved => load(saved)) else Bench() }

fn follow(moved: [Moved]) {
  if not moved.is_empty() { @renumberings += 1 }
  if moved.first_where(it => router.query("watch") == "{it.old_id}") is some(open) {
    router.replace("?watch={open.id}")
  }

  for it in moved {
    if it.is_copy and find(it.id) is some(watch) {
      toasts.show(
        "Another tab changed or removed a watch that this one couldn’t save. "
          + "What you did here is kept as “{watch.name}”.",
        kind: :warning,
        duration: 0s,
      )
    }
  }
}

pub fn find(id: Int) -> Watch? { @saved.value.find(id) }

// These two return the new watch's id.
pub fn add(name: Str, limits: Limits) -> Int { change(bench => bench.add(name, limits)) }

pub fn start_practice(lesson: Lesson) -> Int { change(bench => bench.start_practice(lesson)) }

pub fn remove(id: Int) { change(bench => bench.remove(id)) }

pub fn set_defaults(limits: Limits) { change(bench => bench.set_defaults(limits)) }

pub fn discard(texts: [Text]) {
  change_spare(kept => kept.texts.retain(text => not texts.has(text)))
  change(bench => bench.discard(texts))

  // A slot keeps its own copy of a damaged text that it has saved over.
  for key in [bench_key, spare_key] { _ = Storage.set(:unsent, "{key}.replaced", none) }
}

// Does the deed at the clock's time. If it's refused, this returns why.
pub fn perform(id: Int, deed: Deed) -> ignorable Refusal? {
  now = Clock.now()
  change(bench => bench.perform(id, deed, now)) catch refusal {
    // A tab that was frozen may have missed another's changes, so it catches up.
    @saved.read_again()
    return refusal
  }

  none
}
