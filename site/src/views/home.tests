import test_tabs { css, open_tab, role, wait }
import ./steps { names, open_new_watch }

with test_tabs

test "the first screen turns a watch through the positions, and names each" {
  tab = open_tab("/")
  wait(5100ms)
  expect tab.is_visible(role(:img, "A watch lying dial down"))
  expect tab.texts(css("figcaption")) == ["Dial down"]
}

test "watches are kept, newest first, and one is removed only after a yes" {
  open_new_watch("Seamaster").close()
  tab = open_new_watch("  ")
  tab.click("All watches")
  tab.reload()
  expect names(tab) == ["Watch 2", "Seamaster"]
  tab.click("Remove Seamaster")
  tab.click("Cancel")
  tab.click("Remove Watch 2")
  tab.click("Remove")
  expect names(tab) == ["Seamaster"]
  tab.click("Seamaster")
  expect tab.texts(css("h1")) == ["Seamaster"]
}

test "the address of a watch that isn't there shows the first screen" {
  expect open_tab(each("/?watch=7", "/?watch=x")).is_visible("Time a watch")
}
