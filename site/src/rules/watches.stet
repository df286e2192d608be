// All of her watches, newest first, the limits that a new one starts with, and any saved text that
// couldn't be read.
import json { Json }
import ./limits { Limits, everyday }
import ./practice { Lesson, Practice, practice_limits }
import ./watch { Deed, Watch, keeps_history }

// Counting never gets this far, so a saved id beyond it is damaged, and can't be counted on from.
const unreachable_id = 1 << 50

pub type Bench {
  pub readonly watches: List<Watch> = [],
  pub readonly next_id: Int = 1,
  pub readonly defaults: Limits = everyday,
  pub readonly set_aside: List<Text> = [],
}
  // Ids fall along the list, so no two are the same. Nor does a new watch get one that was used
  // before, which a tab may still have in its address.
  claim every at in 1..@watches.size { @watches[at].id < @watches[at - 1].id }
  claim every watch in @watches { watch.id < @next_id }
  claim every method { @next_id >= old @next_id }
  claim every method except [remove] {
    every was in old @watches { @still_has(was) }
  }
  // Only she changes the defaults, so a practice watch's short wait can't slip into them.
  claim every method except [set_defaults] { @defaults == old @defaults }
  claim every method except [discard] { @set_aside == old @set_aside }

// loading.stet rescues a damaged one a field at a time, so a new field needs a line there too.
pub Bench is Json

pub spec fn Bench.still_has(self, was: Watch) -> Bool {
  any watch in @watches { keeps_history(was, watch) }
}

pub fn Bench.new() -> Bench { Bench {} }

// They're the same watches in the same order, whatever their ids.
pub spec fn are_alike(these: [Watch], those: [Watch]) -> Bool {
  these.size == those.size and every at in 0..these.size {
    these[at].name == those[at].name
      and identical(these[at].job, those[at].job)
      and these[at].practice == those[at].practice
  }
}

// Puts a bench together from what could be read of a save. If the ids clash, there's no telling
// which is the damaged one. So every watch gets a new id, and no old address leads to the wrong
// watch.
pub fn Bench.restore(
  watches: [Watch],
  next_id: Int?,
  defaults: Limits,
  set_aside: [Text],
) -> Bench {
  claim are_alike(result.watches, watches)
  claim result.defaults == defaults and result.set_aside == set_aside
  claim never panics

  var unused = if next_id is some(id) and 1 <= id <= unreachable_id { id } else { 1 }
  var are_ids_sound = true
  for at, watch in watches {
    // Ids that have passed so far meet a bench's claims as they are.
    invariant if are_ids_sound {
      every done in 0..at {
        watches[done].id < unused and (done == 0 or watches[done].id < watches[done - 1].id)
      }
    }

    if watch.id < unreachable_id { unused = max(unused, watch.id + 1) }
    if watch.id >= unused or (at > 0 and watch.id >= watches[at - 1].id) { are_ids_sound = false }
  }

  if are_ids_sound {
    return Bench { watches, next_id: unused, defaults, set_aside }
  }

  top = unused + watches.size
  renumbered = List.filled_by(watches.size, at => watches[at].with_id(top - 1 - at))
  Bench { watches: renumbered, next_id: top, defaults, set_aside }
}

// These two return the new watch's id.
pub fn Bench.add(edit self, name: Str, limits: Limits, practice: Practice? = none) -> Int {
  claim @watches == [Watch(result, name, limits, practice)] + old @watches
  claim result == old @next_id

  id = @next_id
  @next_id += 1
  @watches.insert(0, Watch(id, name, limits, practice))
  id
}

pub fn Bench.start_practice(edit self, lesson: Lesson) -> Int {
  claim @watches[1..] == old @watches

  @add(lesson.title, practice_limits, practice: Practice { lesson })
}

pub fn Bench.remove(edit self, id: Int) {
  claim @watches == (old @watches).filter(watch => watch.id != id)

  @watches.retain(watch => watch.id != id)
}

pub fn Bench.set_defaults(edit self, limits: Limits) {
  claim @defaults == limits

  @defaults = limits
}

// `texts` are the ones that she was asked about. More may have been set aside since.
pub fn Bench.discard(edit self, texts: [Text]) {
  claim @set_aside == (old @set_aside).filter(text => not texts.has(text))
  claim identical(@watches, old @watches)

  @set_aside.retain(text => not texts.has(text))
}

pub spec fn after_deed(was: Watch, deed: Deed, now: Moment) -> Watch {
  var watch = was
  watch.perform(deed, now) catch _ { return was }
  watch
}

pub spec fn is_refused(was: Watch, deed: Deed, now: Moment) -> Bool {
  var watch = was
  watch.perform(deed, now) catch _ { return true }
  false
}

// Nothing happens if the watch has gone, as it has if another tab removed it.
pub fn Bench.perform(edit self, id: Int, deed: Deed, now: Moment) {
  // A refusal always reaches the caller, who has to tell her.
  claim fails == any was in old @watches { was.id == id and is_refused(was, deed, now) }

  claim if fails { identical(self, old self) }
  claim @watches.size == old @watches.size
  claim every at, was in old @watches {
    identical(@watches[at], if was.id == id { after_deed(was, deed, now) } else { was })
  }

  index = @watches.find_where(watch => watch.id == id) else return
  @watches[index].perform(deed, now)
}

pub fn Bench.find(self, id: Int) -> Watch? {
  claim if result is some(found) {
    found.id == id and any watch in @watches { identical(watch, found) }
  }

  claim every watch in @watches {
    if watch.id == id { identical(result, some(watch)) }
  }

  watch = try @watches.get(@watches.partition_point(watch => watch.id > id))
  if watch.id == id { watch } else { none }
}

// An unsaved watch that's now a copy, or whose id another tab had given to a watch of its own.
pub data Moved { old_id: Int, id: Int, is_copy: Bool }

pub data Joined { bench: Bench, moved: List<Moved> }

// A join has three benches. `theirs` is what other tabs have saved, `ours` has this tab's unsaved
// work, and `base` is the save that ours was made from.

spec fn is_their_work(watch: Watch, theirs: Bench, base: Bench) -> Bool {
  theirs.watches.has(watch) and not base.watches.has(watch)
}

// They've removed this watch of ours, and we had done nothing to it.
spec fn is_removed_for_good(watch: Watch, theirs: Bench, base: Bench) -> Bool {
  base.watches.has(watch) and every other in theirs.watches { other.id != watch.id }
}

// One of ours is known by its job, since the join may change its name and its id.
spec fn belongs_in_join(kept: Watch, theirs: Bench, base: Bench, ours: Bench) -> Bool {
  is_their_work(kept, theirs, base) or any watch in ours.watches {
    identical(kept.job, watch.job) and not is_removed_for_good(watch, theirs, base)
  }
}

// Where both sides have changed a watch, theirs stands, and ours becomes a copy.
pub fn join(theirs: Bench, base: Bench, ours: Bench) -> Joined {
  // No unsaved reading is lost, whatever the other tabs did.
  claim every watch in ours.watches {
    base.watches.has(watch) or any kept in result.bench.watches { kept.job == watch.job }
  }

  // Their watches stand, at the same addresses, but for those that this tab alone has touched.
  claim every watch in theirs.watches {
    result.bench.watches.has(watch) or (base.watches.has(watch) and not ours.watches.has(watch))
  }

  // Nothing else is on the bench, so a removal is undone only for the other side's work.
  claim every kept in result.bench.watches { belongs_in_join(kept, theirs, base, ours) }

  claim result.bench.defaults
    == if theirs.defaults == base.defaults { ours.defaults } else { theirs.defaults }

  var bench = join_undisputed(theirs, base, ours), moved = List<Moved>()
  for at, watch in reverse ours.watches {
    invariant every done in ours.watches[at..] {
      base.watches.has(done) or any kept in bench.watches { kept.job == done.job }
    }

    was = base.find(watch.id)
    if was is none {
      // We added it.
      id = bench.put_first(watch)
      if id != watch.id { moved.push(Moved { old_id: watch.id, id, is_copy: false }) }
    } else if was != watch and bench.find(watch.id) != watch {
      // We changed it, and they changed it in another way or removed it.
      id = bench.put_first(watch.as_copy())
      moved.push(Moved { old_id: watch.id, id, is_copy: true })
    }
  }

  Joined { bench: Bench { ..bench, next_id: max(bench.next_id, ours.next_id) }, moved }
}

// Their bench, with our changes to whatever they've left as it was.
fn join_undisputed(theirs: Bench, base: Bench, ours: Bench) -> Bench {
  claim every watch in theirs.watches {
    result.watches.has(watch) or (base.watches.has(watch) and not ours.watches.has(watch))
  }

  claim every kept in result.watches { belongs_in_join(kept, theirs, base, ours) }

  var watches = List<Watch>()
  for at, watch in theirs.watches {
    invariant every kept in watches {
      kept.id < theirs.next_id and at > 0 and kept.id >= theirs.watches[at - 1].id
    }

    if base.find(watch.id) != watch {
      watches.push(watch)
    } else if ours.find(watch.id) is some(kept) {
      watches.push(kept)
    }
  }

  Bench {
    watches,
    next_id: theirs.next_id,
    defaults: if theirs.defaults == base.defaults { ours.defaults } else { theirs.defaults },
    set_aside: theirs.set_aside.filter(
      text => ours.set_aside.has(text) or not base.set_aside.has(text)
    ),
  }
}

// The watch keeps its id if this bench has never used it. This returns the one that it gets.
fn Bench.put_first(edit self, watch: Watch) -> Int {
  claim identical(@watches, [watch.with_id(result)] + old @watches)

  id = max(watch.id, @next_id)
  @next_id = id + 1
  @watches.insert(0, watch.with_id(id))
  id
}
