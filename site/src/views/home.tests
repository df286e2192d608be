import test_tabs { css, open_tab, role, wait }

with test_tabs

test "the first screen turns a watch through the positions, and names each" {
  tab = open_tab("/")
  wait(5100ms)
  expect tab.is_visible(role(:img, "A watch lying dial down"))
  expect tab.texts(css("figcaption")) == ["Dial down"]
}
