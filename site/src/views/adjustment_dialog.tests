import test_tabs { css, open_tab, role }
import ./steps { adjust, advice, lay, open_new_watch, time_round, wind }

with test_tabs

test "the advised nudge is offered, and starts a fresh round unless she cancels" {
  tab = open_new_watch()
  time_round(tab, ["24", "22", "16", "18", "20"])
  tab.click("Record the nudge")
  tab.click("Cancel")
  expect advice(tab)[..2] == ["Round 1", "Slow it by 17.5 s/day"]
  tab.click("Record the nudge")
  expect tab.is_checked("Nudged slower")
  tab.click("Start round 2")
  expect advice(tab)[..2] == ["Round 2", "0 of 5 timed"]
  expect tab.is_visible("Top it up for round 2")
}

test "a slow watch is offered a faster nudge, and an unfinished round nothing" {
  tab = open_new_watch()
  time_round(tab, ["-20"; 5])
  tab.click("Record the nudge")
  expect tab.is_checked("Nudged faster")
  tab.click("Start round 2")
  tab.click("Record an adjustment")
  expect tab.is_disabled("Start round 3")
}

test "an adjustment takes away a pass" {
  tab = open_new_watch()
  time_round(tab, ["1", "1", "1", "1", "1"])
  adjust(tab)
  expect not tab.is_visible("Fix a typo")
  tab.click("All watches")
  expect tab.texts(css(".watches .badge")) == ["Unfinished"]
}

test "a nudge that can't help gets a warning" {
  warning = "A nudge won’t cure this watch. If you’ve made one, do record it."
  tab = open_new_watch()
  time_round(tab, ["20", "-20"])
  tab.click("Record the repair")
  expect not tab.is_visible(warning)
  tab.click("Nudged faster")
  expect tab.is_visible(warning) and tab.is_enabled("Start round 2")
}

test "an adjustment in one tab ends the countdown in another" {
  tab = open_new_watch()
  other = open_tab(tab.address())
  wind(tab)
  lay(other)
  expect tab.is_visible(role(:timer))
  adjust(other)
  expect tab.is_visible("Top it up for round 2") and not tab.is_visible(role(:timer))
}
