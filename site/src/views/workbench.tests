import test_tabs { css }
import ./steps { open_new_watch, switch_check }

with test_tabs

test "the heading wraps between limits, and never inside one" {
  set_time_limit(120s)
  tab = open_new_watch()
  one_line = tab.bounding_box(css(".limits")).height
  switch_check(tab)
  for width in 320..=440 by 30 {
    tab.resize(width, 700)
    limits = tab.bounding_boxes(css(".limits span"))
    expect tab.bounding_box(css(".limits")).height > one_line
    expect limits.size == 6 and limits.all(limit => limit.height <= one_line)
    expect not tab.overflows_horizontally(css("html"))
  }
}
