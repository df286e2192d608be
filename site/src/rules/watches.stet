// All of her watches, newest first, the limits that a new one starts with, and any saved text that
// couldn't be read.
import json { Json }
import ./limits { Limits, everyday }
import ./practice { Lesson, Practice, practice_limits }
import ./watch { Deed, Watch, keeps_history }

// Counting never gets this far, so a saved id beyond it is damaged, and can't be counted on from.
const unreachable_id = 1 << 50

pub type Bench {
  pub readonly watches: List<Watch> = [],
  pub readonly next_id: Int = 1,
  pub readonly defaults: Limits = everyday,
  pub readonly set_aside: List<Text> = [],
}
  // Ids fall along the list, so no two are the same. Nor does a new watch get one that was used
  // before, which a tab may still have in its address.
  claim every at in 1..@watches.size { @watches[at].id < @watches[at - 1].id }
  claim every watch in @watches { watch.id < @next_id }
  claim every method { @next_id >= old @next_id }
  claim every method except [remove] {
    every was in old @watches { @still_has(was) }
  }
  // Only she changes the defaults, so a practice watch's short wait can't slip into them.
  claim every method except [set_defaults] { @defaults == old @defaults }
  claim every method except [discard] { @set_aside == old @set_aside }

// loading.stet rescues a damaged one a field at a time, so a new field needs a line there too.
pub Bench is Json

pub spec fn Bench.still_has(self, was: Watch) -> Bool {
  any watch in @watches { keeps_history(was, watch) }
}

pub fn Bench.new() -> Bench { Bench {} }

// They're the same watches in the same order, whatever their ids.
pub spec fn are_alike(these: [Watch], those: [Watch]) -> Bool {
  these.size == those.size and every at in 0..these.size {
    these[at].name == those[at].name
      and identical(these[at].job, those[at].job)
      and these[at].practice == those[at].practice
  }
}

// Puts a bench together from what could be read of a save. If the ids clash, there's no telling
// which is the damaged one. So every watch gets a new id, and no old address leads to the wrong
// watch.
pub fn Bench.restore(
  watches: [Watch],
  next_id: Int?,
  defaults: Limits,
  set_aside: [Text],
) -> Bench {
  claim are_alike(result.watches, watches)
  claim result.defaults == defaults and result.set_aside == set_aside
  claim never panics

  var unused = if next_id is some(id) and 1 <= id <= unreachable_id { id } else { 1 }
  var are_ids_sound = true
  for at, watch in watches {
    invariant if are_ids_sound {
      every done in 0..at {
        watches[done].id < unused and (done == 0 or watches[done].id < watches[done - 1].id)
      }
    }

    if watch.id < unreachable_id { unused = max(unused, watch.id + 1) }
    if watch.id >= unused or (at > 0 and watch.id >= watches[at - 1].id) { are_ids_sound = false }
  }

  if are_ids_sound {
    return Bench { watches, next_id: unused, defaults, set_aside }
  }

  top = unused + watches.size
  renumbered = List.filled_by(watches.size, at => watches[at].with_id(top - 1 - at))
  Bench { watches: renumbered, next_id: top, defaults, set_aside }
}

// These two return the new watch's id.
pub fn Bench.add(edit self, name: Str, limits: Limits, practice: Practice? = none) -> Int {
  claim @watches == [Watch(result, name, limits, practice)] + old @watches
  claim result == old @next_id

  id = @next_id
  @next_id += 1
  @watches.insert(0, Watch(id, name, limits, practice))
  id
}

pub fn Bench.start_practice(edit self, lesson: Lesson) -> Int {
  claim @watches[1..] == old @watches

  @add(lesson.title, practice_limits, practice: Practice { lesson })
}

pub fn Bench.remove(edit self, id: Int) {
  claim @watches == (old @watches).filter(watch => watch.id != id)

  @watches.retain(watch => watch.id != id)
}

pub fn Bench.set_defaults(edit self, limits: Limits) {
  claim @defaults == limits

  @defaults = limits
}

// `texts` are the ones that she was asked about. More may have been set aside since.
pub fn Bench.discard(edit self, texts: [Text]) {
  claim @set_aside == (old @set_aside).filter(text => not texts.has(text))
  claim identical(@watches, old @watches)

  @set_aside.retain(text => not texts.has(text))
}

pub spec fn after_deed(was: Watch, deed: Deed, now: Moment) -> Watch {
  var watch = was
  watch.perform(deed, now) catch _ { return was }
  watch
}

pub spec fn is_refused(was: Watch, deed: Deed, now: Moment) -> Bool {
  var watch = was
  watch.perform(deed, now) catch _ { return true }
  false
}

// Nothing happens if the watch has gone, as it has if another tab removed it.
pub fn Bench.perform(edit self, id: Int, deed: Deed, now: Moment) {
  // A refusal always reaches the caller, who has to tell her.
  claim fails == any was in old @watches { was.id == id and is_refused(was, deed, now) }

  claim if fails { identical(self, old self) }
  claim @watches.size == old @watches.size
  claim every at, was in old @watches {
    identical(@watches[at], if was.id == id { after_deed(was, deed, now) } else { was })
  }

  index = @watches.find_where(watch => watch.id == id) else return
  @watches[index].perform(deed, now)
}
