import test_tabs { css, role, wait }
import ./steps {
  adjust, advice, lay, leave_until, open_checked_watch, open_new_watch, plot, save_elsewhere,
  saved_text, step, switch_check, time_next_day, time_position, time_round, wind,
}

with test_tabs

test "a full-wind reading is plotted within 2 hours, or after another winding" {
  tab = open_new_watch()
  time_round(tab, ["1", "2", "3", "4"])
  leave_until(tab, 119m)
  if each(false, true) {
    lay(tab)
    wait(59s)
    expect tab.is_visible("Plot it")
    wait(1s)
    expect step(tab) == "Wind it again" and not tab.is_visible("Plot it")
    expect advice(tab)[1] == "4 of 5 timed"
    wind(tab)
  }

  time_position(tab, "5")
  expect advice(tab)[1] == "It passes!"
}

test "a bump ends the countdown even if there's no time for another" {
  tab = open_new_watch()
  wind(tab)
  leave_until(tab, 119m)
  lay(tab)
  wait(31s)
  tab.click("Bumped it? Restart the countdown")
  expect step(tab) == "Wind it again"
}

test "after a bump that's too late for a new countdown, the guide comes back to that position" {
  set_time_limit(120s)
  tab = open_new_watch("New")
  wind(tab)
  leave_until(tab, 119m)
  tab.click("Time crown up")
  lay(tab)
  wait(31s)
  tab.click("Bumped it? Restart the countdown")
  expect step(tab) == "Wind it again"
  wind(tab)
  expect step(tab) == "Lay it crown up" and advice(tab)[1] == "0 of 5 timed"
}

test "no check falls due for a watch that needs a nudge" {
  set_time_limit(120s)
  tab = open_new_watch()
  switch_check(tab)
  time_round(tab, ["21", "22", "23", "24", "25"])
  leave_until(tab, 24h)
  expect advice(tab)[1] == "Slow it by 20.5 s/day" and step(tab) == "Nudge the regulator slower"
  for name in ["Time dial up again", "Never mind", "Time dial up again"] { tab.click(name) }
  expect step(tab) == "Wind it again"
  wind(tab)
  expect step(tab) == "Lay it dial up"
}

test "the guide lets it run for a day, and then goes through the positions again" {
  set_time_limit(120s)
  tab = open_checked_watch()
  expect step(tab) == "Let it run, without winding" and not tab.is_visible("Next-day check")
  expect tab.has_text(css(".step"), "Mar 2, 2027, 9:00 AM")
  tab.click("Time dial up again")
  expect step(tab) == "Lay it dial up"
  leave_until(tab, 10h)
  expect step(tab) == "Wind it again"
  tab.click("Never mind")
  leave_until(tab, 24h)
  for name in ["dial up", "dial down", "crown down", "crown left", "crown up"] {
    expect step(tab) == "Lay it {name}" and tab.is_visible(role(:img, "A watch lying {name}"))
    expect tab.is_visible("Next-day check")
    time_next_day(tab, ["0"])
  }

  expect step(tab) == "Put the tweezers down"
  expect tab.texts(css(".last-reading")) == ["Crown up read 0.0 s/day at 205° the next day."]
}

test "a winding that would lose the wait takes a yes" {
  set_time_limit(120s)
  tab = open_checked_watch()
  leave_until(tab, 10h)
  for name in ["I’ve wound it again", "No, keep waiting"] { tab.click(name) }
  expect tab.has_text(css(".advice"), "due on Mar 2, 2027, 9:00 AM")
  for name in ["I’ve wound it again", "Yes, I’ve wound it"] { tab.click(name) }
  expect tab.has_text(css(".advice"), "due on Mar 2, 2027, 7:00 PM")
  leave_until(tab, 14h)
  expect advice(tab)[1] == "Running down" and tab.count(css(".dot")) == 5
  leave_until(tab, 24h)
  for name in ["I’ve wound it again", "No, keep waiting"] { tab.click(name) }
  expect advice(tab)[1] == "Check due"
  adjust(tab)
  expect tab.texts(css(".logbook .badge")) == ["Unfinished", "Unfinished"]
  expect step(tab) == "Top it up for round 2"
}

test "a check that's still due, with no time left to settle, takes a yes to wind" {
  set_time_limit(120s)
  tab = open_checked_watch()
  leave_until(tab, 28h - 20s)
  expect advice(tab)[1] == "Check due" and step(tab) == "Wind it, and wait another day"
  wind(tab)
  expect tab.is_visible("Record a winding?")
  tab.click("Yes, I’ve wound it")
  expect advice(tab)[1] == "Running down" and tab.count(css(".dot")) == 5
}

test "a tab that missed the check being switched on still asks before a winding" {
  tab = open_checked_watch()
  checked = saved_text(tab)
  switch_check(tab)
  save_elsewhere(tab, checked, is_heard: false)
  for name in ["I’ve wound it again", "No, keep waiting"] { tab.click(name) }
  expect advice(tab)[1] == "Running down" and saved_text(tab) == checked
}

test "the guide's sentences give each kind's hours" {
  set_time_limit(120s)
  tab = open_checked_watch()
  expect tab.has_text(css(".step"), "9:00 AM, or up to 4 hours later.")
  tab.click("I’ve wound it again")
  expect tab.has_text(css("dialog"), "The 24 hours until its next-day check will start over.")
  tab.click("No, keep waiting")
  leave_until(tab, 3h)
  tab.click("Time dial up again")
  expect tab.has_text(css(".step"), "has to be plotted within 2 hours of winding.")
  leave_until(tab, 24h)
  time_position(tab, "1", "150")
  expect tab.is_visible("The tiles above will time the rest, from 24 to 28 hours after winding.")
  leave_until(tab, 29h)
  tab.click("Fix a typo")
  plot(tab, "1", "205")
  expect tab.has_text(css(".step"), "has to be plotted by 28 hours after winding.")
}
