// Keeps the bench saved in the browser. Each change is made to the newest saved copy.
import browser
import json { Json }
import storage
import ./rules/job { Refusal }
import ./rules/limits { Limits }
import ./rules/loading { load }
import ./rules/practice { Lesson }
import ./rules/watch { Deed, Watch }
import ./rules/watches { Bench }

const bench_key = "regulating-a-watch"
const spare_key = "regulating-a-watch-set-aside"

// This area outlasts a crash of the browser, which could otherwise lose the latest adjustment.
live saved = storage.slot(bench_key, Bench(), from_text: read_save, area: :unsent)

data Spare is Json { texts: List<Text> }

// What's set aside is saved with the bench, so that no save can drop it. It's also copied here,
// where further damage to the bench can't reach it.
live spare = storage.slot(
  spare_key,
  Spare { texts: [] },
  from_text: read_spare,
  area: :unsent,
  shows_notice: false,
)

pub live watches = @saved.value.watches
pub live defaults = @saved.value.defaults
pub live set_aside = @spare.value.texts + @uncopied

live uncopied = @saved.value.set_aside.filter(text => not @spare.value.texts.has(text))

fn read_save(text: Str) -> Bench? { load(text) }

fn read_spare(text: Str) -> Spare? { json.try_decode<Spare>(text) else Spare { texts: [text] } }

// This doesn't follow the spare, or it would put back what another tab is discarding.
task keep_spare {
  restart on @saved.value.set_aside

  if not @uncopied.is_empty() { copy_to_spare(@uncopied) }
}

fn copy_to_spare(texts: [Text]) {
  @spare.change(kept => kept.texts.append(texts.filter(text => not kept.texts.has(text))))
}

// After a failed save, only this tab has her work. Links within the page stay free, since removing
// an old watch is how she makes room.
task ask_before_closing {
  run while @saved.has_failed

  window.on_beforeunload(event => event.prevent_default())
}

pub fn find(id: Int) -> Watch? { @watches.first_where(watch => watch.id == id) }

// These two return the new watch's id.
pub fn add(name: Str, limits: Limits) -> Int { @saved.change(bench => bench.add(name, limits)) }

pub fn start_practice(lesson: Lesson) -> Int {
  @saved.change(bench => bench.start_practice(lesson))
}

pub fn remove(id: Int) { @saved.change(bench => bench.remove(id)) }

pub fn set_defaults(limits: Limits) { @saved.change(bench => bench.set_defaults(limits)) }

pub fn discard(texts: [Text]) {
  @spare.change(kept => kept.texts.retain(text => not texts.has(text)))
  @saved.change(bench => bench.discard(texts))

  // A slot keeps its own copy of a damaged text that it has saved over.
  for key in [bench_key, spare_key] { _ = Storage.set(:unsent, "{key}.replaced", none) }
}

// Does the deed at the clock's time. If it's refused, this returns why.
pub fn perform(id: Int, deed: Deed) -> ignorable Refusal? {
  now = Clock.now()
  @saved.change(bench => bench.perform(id, deed, now)) catch refusal {
    // A tab that was frozen may have missed another's changes, so it catches up.
    @saved.read_again()
    return refusal
  }

  none
}
