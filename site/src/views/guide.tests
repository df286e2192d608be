import test_tabs { BrowserTab, css, open_tab, role, wait }
import ./steps {
  adjust, advice, lay, open_new_watch, open_quiet_tab, plot, set_settling_time, step, time_position,
  time_round, typed, wind,
}

with test_tabs

fn last_wound(tab: BrowserTab) -> List<Text> { tab.texts(css(".guide footer time")) }

test "the guide goes from winding through each position, and the drawing follows" {
  tab = open_new_watch()
  expect tab.is_disabled("Time dial up")
  wind(tab)
  for index, name in ["dial up", "dial down", "crown down", "crown left", "crown up"] {
    expect tab.is_visible("Lay it {name}") and tab.is_visible(role(:img, "A watch lying {name}"))
    time_position(tab, "{index - 1}")
  }

  expect tab.texts(css(".strip b")) == ["−1.0", "0.0", "+1.0", "+2.0", "+3.0"]
}

test "she can ask how to lay it in any position, and then think better of it" {
  tab = open_new_watch()
  tab.click("Limits")
  tab.click("Fine")
  tab.click("Save")
  wind(tab)
  for (name, words) in [
    ("dial down", "on its face, with the case back toward the ceiling"),
    ("dial up", "on its back, with the dial looking at the ceiling"),
    ("crown down", "crown pointing at the bench and the 9 on top"),
    ("crown left", "crown to your left and the 6 on top"),
    ("crown up", "crown pointing at the ceiling and the 3 on top"),
    ("crown right", "crown to your right and the 12 on top"),
  ] {
    tab.click("Time {name}")
    expect tab.is_visible("Lay it {name}") and tab.has_text(css(".step"), words)
  }

  tab.click("Never mind")
  expect tab.is_visible("Lay it dial up")
}

test "a position that she picks and then drops from the limits isn't asked for" {
  tab = open_new_watch()
  wind(tab)
  for name in ["Time crown up", "Limits", "Vintage", "Save"] { tab.click(name) }
  expect step(tab) == "Lay it dial up" and not tab.is_visible("Never mind")
}

test "dropping a position while it settles ends its countdown" {
  tab = open_new_watch()
  time_round(tab, ["1", "2", "3", "4"])
  lay(tab)
  expect tab.is_visible("Let it settle, crown up") and tab.is_visible(role(:timer))
  for name in ["Limits", "Crown up", "Save"] { tab.click(name) }
  expect step(tab) == "Put the tweezers down" and not tab.is_visible(role(:timer))
  wait(1m)
  expect step(tab) == "Put the tweezers down"
  for name in ["Limits", "Crown up", "Save"] { tab.click(name) }
  expect step(tab) == "Lay it crown up"
}

test "the fields appear only when the countdown ends, even across a reload" {
  tab = open_new_watch()
  wind(tab)
  lay(tab)
  expect tab.texts(role(:timer)) == ["0:30"]
  wait(12_500ms)
  tab.reload()
  expect tab.texts(role(:timer)) == ["0:18"]
  wait(17s)
  expect not tab.is_visible("Rate (s/day)") and not tab.is_visible("Plot it")
  wait(700ms)
  expect tab.is_focused("Rate (s/day)") and tab.is_enabled("Plot it")
}

test "restarting the countdown throws away what was typed" {
  tab = open_new_watch()
  wind(tab)
  lay(tab)
  wait(31s)
  tab.type("Rate (s/day)", "7")
  tab.click("Bumped it? Restart the countdown")
  expect tab.texts(role(:timer)) == ["0:30"]
  wait(31s)
  expect tab.value("Rate (s/day)") == ""
}

test "turning or winding the watch ends its countdown" {
  tab = open_new_watch()
  wind(tab)
  lay(tab)
  wait(20_500ms)
  tab.click("Time dial up")
  expect tab.texts(role(:timer)) == ["0:10"]
  tab.click(each("Time crown up", "I’ve wound it again"))
  lay(tab)
  expect tab.texts(role(:timer)) == ["0:30"]
}

test "Last wound counts from the winding, whatever she has done since" {
  tab = open_new_watch()
  wait(10m)
  wind(tab)
  wait(20m)
  lay(tab)
  expect last_wound(tab) == ["20 minutes ago"]
  wait(5m)
  plot(tab, "4")
  expect last_wound(tab) == ["25 minutes ago"]
  tab.click("Fix a typo")
  tab.click("Time crown up")
  tab.reload()
  expect last_wound(tab) == ["25 minutes ago"]
  tab.click("I’ve wound it again")
  wait(121s)
  expect last_wound(tab) == ["2 minutes ago"]
  adjust(tab)
  expect last_wound(tab).is_empty()
}

test "Enter does each step, but pressing it twice doesn't start the next countdown" {
  tab = open_new_watch()
  wait(1s)
  tab.press("enter")
  tab.press("enter")
  wait(1s)
  expect tab.is_visible("Lay it dial up")
  tab.press("enter")
  wait(31s)
  tab.type("Rate (s/day)", "4")
  tab.type("Amplitude (°)", "270")
  tab.press("enter")
  tab.press("enter")
  expect tab.is_visible("Lay it dial down")
}

test "pressing Enter twice on an adjustment doesn't skip the winding" {
  tab = open_new_watch()
  time_round(tab, ["20"; 5])
  tab.click("Record the nudge")
  tab.press_in("Note (optional)", "enter")
  tab.press("enter")
  expect step(tab) == "Top it up for round 2"
}

// Presses Enter twice on a control, and returns the step that the guide then shows.
fn step_after_double_press(tab: BrowserTab, control: Str) -> Text {
  tab.press_in(control, "enter")
  tab.press("enter")
  wait(1s)
  step(tab)
}

test "a double press moves the guide on by one step, wherever it comes" {
  tab = open_quiet_tab()
  expect step_after_double_press(tab, "Practice on Sleepy Sam") == "Wind it fully"
  tab.click("All watches")
  expect step_after_double_press(tab, role(:link, "Sleepy Sam")) == "Wind it fully"
  tab.click("All watches")
  tab.click("Time a watch")
  expect step_after_double_press(tab, "Put it on the bench") == "Wind it fully"
  expect step_after_double_press(tab, "It’s fully wound") == "Lay it dial up"
  expect step_after_double_press(tab, "Time crown up") == "Lay it crown up"
  expect step_after_double_press(tab, "Never mind") == "Lay it dial up"
  expect step_after_double_press(tab, "It’s in place") == "Let it settle, dial up"
  wait(30s)
  tab.type("Rate (s/day)", "4")
  tab.type("Amplitude (°)", "270")
  expect step_after_double_press(tab, "Plot it") == "Lay it dial down"
}

test "a number that can't be a reading is pointed out" {
  tab = open_new_watch()
  wind(tab)
  time_position(tab, "fast")
  expect tab.is_visible("Type the rate in seconds a day, such as +4 or −12.5.")
  plot(tab, "4", "2700")
  expect tab.is_visible("Type the amplitude in whole degrees, from 1 to 360.")
  tab.type("Amplitude (°)", "265")
  tab.click("Change the sign")
  tab.click("Plot it")
  expect tab.texts(css(".last-reading")) == ["Dial up read −4.0 s/day at 265°."]
}

test "a typo is fixed at once, but timing a position again takes a new wait" {
  tab = open_new_watch()
  time_round(tab, ["1", "22"])
  tab.click("Fix a typo")
  expect tab.is_visible("Correct the dial down reading")
  expect typed(tab) == ("+22.0", "270")
  plot(tab, "2")
  tab.click("Time dial up again")
  lay(tab)
  expect not tab.is_visible("Plot it") and not tab.is_visible("Fix a typo")
  wait(31s)
  expect tab.is_visible("Read the machine, dial up") and tab.value("Rate (s/day)") == ""
  plot(tab, "3")
  expect tab.texts(css(".strip b")) == ["+3.0", "+2.0", "–", "–", "–"]
  expect tab.is_visible("Lay it crown down")
}

test "a longer settling time applies to the countdown in hand" {
  tab = open_new_watch()
  wind(tab)
  lay(tab)
  wait(40_200ms)
  tab.click("Limits")
  tab.type("Settling time (s)", "120")
  tab.click("Save")
  expect tab.texts(role(:timer)) == ["1:20"] and not tab.is_visible("Plot it")
}

test "a short reading's position is asked for, even if she has dropped it" {
  tab = open_new_watch()
  time_round(tab, ["1", "2", "3", "4"], after: 61s)
  time_position(tab, "5")
  for name in ["Limits", "Crown up", "Save"] { tab.click(name) }
  set_settling_time(tab, 60)
  expect advice(tab)[1..] == ["4 of 5 timed", "Still to time: crown up."]
  expect tab.is_visible("Lay it crown up")
  time_position(tab, "5", after: 61s)
  expect advice(tab)[1] == "It passes!"
}

test "a correction closes if its reading turns short, and is offered again once that counts" {
  tab = open_new_watch()
  time_round(tab, ["1"])
  tab.click("Fix a typo")
  set_settling_time(tab, 60)
  wait(2m)
  expect step(tab) == "Lay it dial up" and not tab.is_visible("Fix a typo")
  set_settling_time(tab, 30)
  expect step(tab) == "Lay it dial down" and tab.is_visible("Fix a typo")
}

test "the tab's title counts down, even while the tab is hidden" {
  tab = open_new_watch()
  wind(tab)
  lay(tab)
  tab.hide()
  wait(10_500ms)
  expect tab.title() == "0:20 · Seamaster"
  wait(20s)
  expect tab.title() == "Ready · Seamaster"
  tab.show()
  plot(tab, "4")
  expect tab.title() == "Regulating a Watch"
}

test "a countdown ends normally with the chime on, and the chime stays off once it's turned off" {
  set_time_limit(120s)
  tab = open_tab("/")
  tab.click("Practice on Hasty Harriet")
  expect tab.attribute("Chime when settled", "aria-pressed") == "true"
  wind(tab)
  lay(tab)
  wait(4s)
  expect tab.is_visible("Plot it")
  tab.click("Chime when settled")
  tab.reload()
  expect tab.attribute("Chime when settled", "aria-pressed") == "false"
}
