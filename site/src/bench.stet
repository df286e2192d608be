// What the screens can read of the bench, and each change that they can make to it.
import ./rules/job { Refusal }
import ./rules/limits { Limits }
import ./rules/practice { Lesson }
import ./rules/watch { Deed, Watch }
import ./saving { change }
import ./spare

pub live watches = saving.slot.value.watches
pub live defaults = saving.slot.value.defaults

pub fn find(id: Int) -> Watch? { saving.slot.value.find(id) }

// These two return the new watch's id.
pub fn add(name: Str, limits: Limits) -> Int { change(bench => bench.add(name, limits)) }

pub fn start_practice(lesson: Lesson) -> Int { change(bench => bench.start_practice(lesson)) }

pub fn remove(id: Int) { change(bench => bench.remove(id)) }

pub fn set_defaults(limits: Limits) { change(bench => bench.set_defaults(limits)) }

pub fn discard(texts: [Text]) {
  spare.discard(texts)
  change(bench => bench.discard(texts))

  // A slot keeps its own copy of a damaged text that it has saved over.
  for key in [saving.key, spare.key] { _ = Storage.set(:unsent, "{key}.replaced", none) }
}

// Does the deed at the clock's time. If it's refused, this returns why.
pub fn perform(id: Int, deed: Deed) -> ignorable Refusal? {
  now = Clock.now()
  change(bench => bench.perform(id, deed, now)) catch refusal {
    // A tab that was frozen may be showing an old save, which would explain the refusal.
    saving.slot.read_again()
    return refusal
  }

  none
}
