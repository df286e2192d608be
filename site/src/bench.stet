// The watches on the bench, which are saved in the browser.
import json { Json }
import storage
import ./rules/job { Job }
import ./rules/limits { Limits, everyday }
import ./rules/practice { Lesson, Lever, Practice, practice_limits }

pub data Watch is Json { key id: Int, name: Text, job: Job, practice: Practice? }

data Bench is Json { watches: List<Watch> = [], next_id: Int = 1, defaults: Limits = everyday }

// This area outlasts a crash of the browser, which could otherwise lose the latest adjustment.
live saved = storage.slot("regulating-a-watch", Bench {}, area: :unsent)

pub live watches = @saved.value.watches
pub live is_unreadable = @saved.is_unreadable
pub live defaults = @saved.value.defaults

pub fn find(id: Int) -> Watch? { @watches.first_where(watch => watch.id == id) }

fn Bench.add(edit self, name: Str, limits: Limits, practice: Practice?) -> Int {
  id = @next_id
  @next_id += 1
  @watches.insert(0, Watch { id, name: name_or_number(name, id), job: Job(limits), practice })
  id
}

// Returns the new watch's id.
pub fn add(name: Str, limits: Limits) -> Int {
  @saved.change(bench => bench.add(name, limits, none))
}

// Starts a lesson over, in place of any earlier try at it, and returns the new watch's id.
pub fn start_practice(lesson: Lesson) -> Int {
  @saved.change(bench => {
    bench.watches.retain(watch => watch.practice?.lesson != lesson)
    bench.add(lesson.title, practice_limits, Practice { lesson })
  })
}

pub fn adjust_practice(id: Int, lever: Lever, looks_inside: Bool) {
  now = Clock.now()
  change(id, watch => {
    if edit watch.practice is some(practice) {
      watch.job.adjust(practice.work_on(lever, looks_inside, now) else return)
    }
  })
}

pub fn remove(id: Int) {
  @saved.change(bench => bench.watches.retain(watch => watch.id != id))
}

pub fn set_defaults(limits: Limits) { @saved.change(bench => bench.defaults = copy limits) }

pub fn revise(id: Int, name: Str, limits: Limits) {
  change(id, watch => {
    watch.name = name_or_number(name, id)
    watch.job.set_limits(limits)
  })
}

// Changes the newest saved copy of a watch. Nothing happens if another tab has removed it.
pub fn change<E>(id: Int, make_change: pure fn(edit Watch) fails E) fails E {
  @saved.change(bench => {
    for edit watch in bench.watches {
      if watch.id == id { make_change(edit watch) }
    }
  })
}

// Catches up with another tab's changes, which a tab that was frozen may have missed.
pub fn refresh() { @saved.read_again() }

fn name_or_number(name: Str, id: Int) -> Text {
  if name.is_blank() { "Watch {id}" } else { name.trim() }
}
