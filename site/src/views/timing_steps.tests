import test_tabs { BrowserTab, css, role, wait }
import ./steps { adjust, lay, open_new_watch, open_quiet_tab, plot, step, time_round, wind }

with test_tabs

test "the fields appear only when the countdown ends, even across a reload" {
  tab = open_new_watch()
  wind(tab)
  lay(tab)
  expect tab.texts(role(:timer)) == ["0:30"]
  wait(12_500ms)
  tab.reload()
  expect tab.texts(role(:timer)) == ["0:18"]
  wait(17s)
  expect not tab.is_visible("Rate (s/day)") and not tab.is_visible("Plot it")
  wait(700ms)
  expect tab.is_focused("Rate (s/day)") and tab.is_enabled("Plot it")
}

test "a longer settling time applies to a countdown that's running" {
  tab = open_new_watch()
  wind(tab)
  lay(tab)
  wait(40_200ms)
  tab.click("Limits")
  tab.type("Settling time (s)", "120")
  tab.click("Save")
  expect tab.texts(role(:timer)) == ["1:20"] and not tab.is_visible("Plot it")
}

test "the tab's title counts down, even while the tab is hidden" {
  tab = open_new_watch()
  wind(tab)
  lay(tab)
  tab.hide()
  wait(10_500ms)
  expect tab.title() == "0:20 · Seamaster"
  wait(20s)
  expect tab.title() == "Ready · Seamaster"
  tab.show()
  plot(tab, "4")
  expect tab.title() == "Regulating a Watch"
}

fn last_wound(tab: BrowserTab) -> List<Text> { tab.texts(css(".guide footer time")) }

test "Last wound counts from the winding, whatever she has done since" {
  tab = open_new_watch()
  wait(10m)
  wind(tab)
  wait(20m)
  lay(tab)
  expect last_wound(tab) == ["20 minutes ago"]
  wait(5m)
  plot(tab, "4")
  expect last_wound(tab) == ["25 minutes ago"]
  tab.click("Fix a typo")
  tab.click("Time crown up")
  tab.reload()
  expect last_wound(tab) == ["25 minutes ago"]
  tab.click("I’ve wound it again")
  wait(121s)
  expect last_wound(tab) == ["2 minutes ago"]
  adjust(tab)
  expect last_wound(tab).is_empty()
}

test "Enter does each step, but pressing it twice doesn't start the next countdown" {
  tab = open_new_watch()
  wait(1s)
  tab.press("enter")
  tab.press("enter")
  wait(1s)
  expect tab.is_visible("Lay it dial up")
  tab.press("enter")
  wait(31s)
  tab.type("Rate (s/day)", "4")
  tab.type("Amplitude (°)", "270")
  tab.press("enter")
  tab.press("enter")
  expect tab.is_visible("Lay it dial down")
}

test "pressing Enter twice on an adjustment doesn't skip the winding" {
  tab = open_new_watch()
  time_round(tab, ["20"; 5])
  tab.click("Record the nudge")
  tab.press_in("Note (optional)", "enter")
  tab.press("enter")
  expect step(tab) == "Top it up for round 2"
}

// Presses Enter twice on a control, and returns the step that the guide then shows.
fn step_after_double_press(tab: BrowserTab, control: Str) -> Text {
  tab.press_in(control, "enter")
  tab.press("enter")
  wait(1s)
  step(tab)
}

test "a double press moves the guide on by one step, wherever it comes" {
  tab = open_quiet_tab()
  expect step_after_double_press(tab, "Practice on Sleepy Sam") == "Wind it fully"
  tab.click("All watches")
  expect step_after_double_press(tab, role(:link, "Sleepy Sam")) == "Wind it fully"
  tab.click("All watches")
  tab.click("Time a watch")
  expect step_after_double_press(tab, "Put it on the bench") == "Wind it fully"
  expect step_after_double_press(tab, "It’s fully wound") == "Lay it dial up"
  expect step_after_double_press(tab, "Time crown up") == "Lay it crown up"
  expect step_after_double_press(tab, "Never mind") == "Lay it dial up"
  expect step_after_double_press(tab, "It’s in place") == "Let it settle, dial up"
  wait(30s)
  tab.type("Rate (s/day)", "4")
  tab.type("Amplitude (°)", "270")
  expect step_after_double_press(tab, "Plot it") == "Lay it dial down"
}
