// Asks for a yes before something is done to a watch.
import widgets/dialog
import widgets/toasts

// Counts the times that an id has come to mean another watch. A question's caller knows the watch
// by its id, so if this changes while the question is open, a yes could be for the wrong one.
var renumberings = 0

pub fn void_open_questions() { @renumberings += 1 }

pub fn confirm(
  title: Str,
  detail: Str,
  accept: Str,
  decline: Str? = none,
  is_destructive: Bool = false,
) -> Bool {
  when_asked = @renumberings
  is_sure = await dialog.confirm(
    title,
    detail: detail,
    accept: accept,
    decline: decline,
    is_destructive: is_destructive,
  )
  if not is_sure { return false }
  if @renumberings == when_asked { return true }
  toasts.show("Nothing was done, because another tab has just changed the bench.", kind: :error)
  false
}
