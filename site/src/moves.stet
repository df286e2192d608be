// A join can give an unsaved watch a new id. This deals with all that knew it by its old one.
import router
import widgets/toasts
import ./asking
import ./rules/watches { Joined, Moved }

pub fn follow(joined: Joined) {
  if joined.moved.is_empty() { return }
  asking.void_open_questions()
  move_address(joined.moved)
  for it in joined.moved {
    if it.is_copy and joined.bench.find(it.id) is some(watch) { tell_of_copy(watch.name) }
  }
}

fn move_address(moved: [Moved]) {
  open = moved.first_where(it => router.query("watch") == "{it.old_id}") else return
  router.replace("?watch={open.id}")
}

fn tell_of_copy(name: Str) {
  toasts.show(
    "Another tab changed or removed a watch that this one couldn’t save. "
      + "What you did here is kept as “{name}”.",
    kind: :warning,
    duration: 0s,
  )
}
