// All of her watches, newest first, and the limits that a new one starts with.
import json { Json }
import ./limits { Limits, everyday }
import ./practice { Lesson, Practice, practice_limits }
import ./watch { Deed, Watch }

pub type Bench {
  pub readonly watches: List<Watch> = [],
  next_id: Int = 1,
  pub defaults: Limits = everyday,
}

pub Bench is Json

pub fn Bench.new() -> Bench { Bench {} }

// Returns the new watch's id.
pub fn Bench.add(edit self, name: Str, limits: Limits, practice: Practice? = none) -> Int {
  id = @next_id
  @next_id += 1
  @watches.insert(0, Watch(id, name, limits, practice))
  id
}

// Starts a lesson over, in place of any earlier try at it, and returns the new watch's id.
pub fn Bench.start_practice(edit self, lesson: Lesson) -> Int {
  @watches.retain(watch => watch.practice?.lesson != lesson)
  @add(lesson.title, practice_limits, practice: Practice { lesson })
}

pub fn Bench.remove(edit self, id: Int) { @watches.retain(watch => watch.id != id) }

// Nothing happens if the watch has gone, as it has if another tab removed it.
pub fn Bench.perform(edit self, id: Int, deed: Deed, now: Moment) {
  index = @watches.find_where(watch => watch.id == id) else return
  @watches[index].perform(deed, now)
}
