import test_tabs { BrowserTab, css, wait }
import ./steps { lay, open_new_watch, wind }

with test_tabs

fn middle(tab: BrowserTab, selector: Str) -> (F64, F64) {
  box = tab.bounding_box(css(selector))
  (box.x + box.width / 2.0, box.y + box.height / 2.0)
}

// Which way one part of the drawing lies from another, on the screen.
fn direction(tab: BrowserTab, from: Str, to: Str) -> Text {
  (start, end) = (middle(tab, from), middle(tab, to))
  (across, down) = (end.0 - start.0, end.1 - start.1)
  if across.abs() > down.abs() {
    return if across > 0.0 { "right" } else { "left" }
  }

  if down > 0.0 { "down" } else { "up" }
}

test "the dial and the crown really point the way that the words say" {
  set_time_limit(120s)
  tab = open_new_watch()
  tab.set_reduced_motion(true)
  tab.click("Limits")
  tab.click("Fine")
  tab.click("Save")
  wind(tab)
  for way in ["up", "down"] {
    tab.click("Time dial {way}")
    expect direction(tab, ".back .plate", ".front .dial") == way
  }

  for way in ["down", "left", "up", "right"] {
    tab.click("Time crown {way}")
    expect direction(tab, ".front .dial", ".front .crown") == way
  }
}

test "the watch sleeps while its ring fills" {
  tab = open_new_watch()
  wind(tab)
  lay(tab)
  wait(24_500ms)
  expect tab.attribute(css(".scene"), "data-mood") == "asleep"
  expect tab.attribute(css(".ring"), "stroke-dasharray") == "0.8 1"
  wait(6s)
  expect tab.attribute(css(".scene"), "data-mood") == "awake"
}
