import test_tabs { BrowserTab, css }
import ./steps { open_new_watch, open_quiet_tab, time_round }

with test_tabs

fn middle_across(tab: BrowserTab, target: Str) -> F64 {
  box = tab.bounding_box(target)
  box.x + box.width / 2.0
}

// Reads the picture as she would: which of its marks does this part lean toward, from the pivot?
fn mark_toward(tab: BrowserTab, picture: Str, part: Str) -> Text? {
  pivot = middle_across(tab, css("{picture} .jewel"))
  lean = middle_across(tab, css("{picture} {part}")) - pivot
  if lean.abs() < 3.0 { return none }

  for mark in ["−", "+"] {
    way = middle_across(tab, css("{picture} text", text: mark)) - pivot
    if lean * way > 0.0 { return mark }
  }

  none
}

test "the lever and the arrow point at the mark that the words name" {
  set_time_limit(120s)
  (rate, way, mark) = each(("20", "slower", "−"), ("-20", "faster", "+"))
  tab = open_new_watch()
  tab.set_reduced_motion(true)
  time_round(tab, [rate; 5])
  expect tab.is_visible("Nudge the regulator {way}")
  expect tab.has_text(css(".step"), "Ease it toward the {mark},")
  expect mark_toward(tab, ".picture", ".lever path") == mark
  expect mark_toward(tab, ".picture", ".arrow") == mark
}

test "a practice watch's lever follows the slider" {
  set_time_limit(120s)
  tab = open_quiet_tab()
  tab.click("Practice on Hasty Harriet")
  tab.click("Record an adjustment")
  expect mark_toward(tab, ".close-up", ".lever path") is none
  for (setting, mark) in [("-6", "−"), ("6", "+")] {
    tab.type("Regulator", setting)
    expect tab.is_visible("Moved 6 notches toward {mark} (about 2 s/day each)")
    expect mark_toward(tab, ".close-up", ".lever path") == mark
  }
}
