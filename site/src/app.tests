// The page as a whole: the example, several watches, older saves, a small screen and a careless
// hand.
import json
import test_tabs { BrowserTab, css, wait }
import ./views/steps {
  adjust, advice, lay, names, open_new_watch, open_quiet_tab, plot, save_elsewhere, saved_text,
  time_round, wind,
}

with test_tabs

const first_bench: Str = embed "golden/first_bench.json"

// This was saved before there was a check. Its crown up reading came 25 hours after the winding.
const passed_bench: Str = embed "golden/passed_bench.json"

test "the example in README.md runs as shown" {
  tab = open_new_watch("Seamaster")
  expect tab.is_visible("−5.0 to +10.0 s/day · at least 220° · 5 positions · 30 s to settle")
  time_round(tab, ["24", "22", "16", "18", "20"])
  expect advice(tab)[1] == "Slow it by 17.5 s/day"
  for name in ["Record the nudge", "Start round 2"] { tab.click(name) }
  expect tab.count(css(".pale")) == 5
  time_round(tab, ["6", "4", "−2", "0", "2"])
  expect advice(tab)[1] == "It passes!" and tab.is_visible("Print its timing sheet")
}

test "two watches that are timed at once, in two tabs, keep their own rounds" {
  one = open_new_watch("Seamaster")
  other = open_new_watch("Tank")
  for tab in [one, other] {
    wind(tab)
    lay(tab)
  }

  wait(31s)
  plot(one, "24")
  adjust(one)
  plot(other, "-3")
  time_round(one, ["4"])
  for tab in [one, other] { tab.reload() }
  expect one.texts(css(".logbook .figures")) == ["+4.0 270°", "+24.0 270°"]
  expect other.texts(css(".logbook .figures")) == ["−3.0 270°"]
  expect (advice(one)[0], advice(other)[0]) == ("Round 2", "Round 1")
}

fn saved_watches(tab: BrowserTab) -> List<Watch> { json.decode<Bench>(saved_text(tab)).watches }

// Clicks a control, and returns the ids of the watches that changed.
fn changed_by(tab: BrowserTab, control: Str) -> List<Int> {
  wait(1s)
  before = saved_watches(tab)
  tab.click(control)
  saved_watches(tab).filter(watch => not before.has(watch)).map(watch => watch.id)
}

test "each button changes the open watch, and neither of its neighbors" {
  open_new_watch("Seamaster").close()
  tab = open_quiet_tab()
  if each(false, true) {
    tab.click("Practice on Sleepy Sam")
  } else {
    for control in ["Time a watch", "Put it on the bench"] { tab.click(control) }
  }

  open_new_watch("Tank").close()
  for control in [
    "It’s fully wound",
    "I’ve wound it again",
    "It’s in place",
    "Time crown up",
    "It’s in place",
    "Bumped it? Restart the countdown",
  ] {
    expect changed_by(tab, control) == [2]
  }

  wait(61s)  // That's long enough for the Fine limits too.
  tab.type("Rate (s/day)", "4")
  tab.type("Amplitude (°)", "150")
  for control in ["Plot it", "Read it again", "Never mind", "Fix a typo"] {
    expect changed_by(tab, control) == [2]
  }

  for control in ["Limits", "Fine"] { tab.click(control) }
  expect changed_by(tab, "Save") == [2]
  tab.click("Record an adjustment")
  expect changed_by(tab, "Start round 2") == [2]
}

test "watches that the page's first version saved are still there" {
  tab = open_quiet_tab()
  save_elsewhere(tab, first_bench)
  tab.reload()
  expect names(tab) == ["Sleepy Sam", "Seamaster"]
  expect not tab.is_visible(css(".damage"))
  tab.click("Seamaster")
  expect tab.texts(css(".logbook .figures")) == ["+4.0 270°", "+24.0 270°"]
}

test "a watch that passed before there was a check still passes, and its typos can be fixed" {
  wait(each(0h, 26h))  // The clock may have been set back since.
  tab = open_quiet_tab()
  save_elsewhere(tab, passed_bench)
  tab.reload()
  expect tab.texts(css(".watches .badge")) == ["Passed"] and not tab.is_visible(css(".damage"))
  for name in ["Seamaster", "Fix a typo"] { tab.click(name) }
  plot(tab, "6")
  expect advice(tab)[1] == "It passes!" and not tab.screen().contains("drift")
  corrected = passed_bench.trim().replace(`"rate":50`, `"rate":60`)
  expect saved_text(tab) == corrected.replace(`,"replaced":[]`, "")
}

test "the wildest readings and a long name fit a small phone" {
  set_time_limit(120s)
  tab = open_new_watch("W".repeat(60))
  tab.resize(340, 700)
  time_round(tab, ["999.9", "-999.9"])
  expect not tab.overflows_horizontally(css("html, .panel, .strip button"))
  tab.click("All watches")
  expect not tab.overflows_horizontally(css("html, .panel"))
}

test "a stray click beside a form doesn't throw away what she has entered" {
  set_time_limit(120s)
  tab = open_quiet_tab()
  for (way_there, field, entry) in [
    (["Time a watch"][..], "Name or ticket number", "Ticket 88"),
    (["Put it on the bench", "Limits"][..], "Settling time (s)", "45"),
    (["Save", "Record an adjustment"][..], "Note (optional)", "a hair"),
    (
      ["Cancel", "All watches", "Practice on Sleepy Sam", "Record an adjustment"][..],
      "Regulator",
      "3",
    ),
  ] {
    for control in way_there { tab.click(control) }
    tab.type(field, entry)
    tab.point_at(css("dialog[open]"), -20.0, 20.0)
    tab.pointer_down()
    tab.pointer_up()
    expect tab.is_visible(field) and tab.value(field) == entry
  }
}

test "clicking and typing at random breaks nothing" {
  set_time_limit(120s)
  tab = open_quiet_tab()
  tab.click("Practice on Wobbly Walter")
  time_round(tab, ["20", "-3"])
  tab.run_random_steps(60)
}
