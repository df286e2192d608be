// Asks for a yes before something is done to a watch.
import widgets/dialog
import widgets/toasts
import ../bench

// The caller knows the watch by its id, which can come to mean another while the question is open.
pub fn confirm(
  title: Str,
  detail: Str,
  accept: Str,
  decline: Str? = none,
  is_destructive: Bool = false,
) -> Bool {
  renumberings = bench.renumberings
  is_sure = await dialog.confirm(
    title,
    detail: detail,
    accept: accept,
    decline: decline,
    is_destructive: is_destructive,
  )
  if not is_sure { return false }
  if bench.renumberings == renumberings { return true }
  toasts.show("Nothing was done, because another tab has just changed the bench.", kind: :error)
  false
}
