import test_tabs { BrowserTab, css, role, wait }
import ./steps {
  adjust, advice, lay, open_new_watch, open_unheard_tab, plot, read_again, save_elsewhere,
  saved_text, time_position, time_round, typed, under_dial_up, wind,
}

with test_tabs

test "a number that can't be a reading is pointed out" {
  tab = open_new_watch()
  wind(tab)
  time_position(tab, "fast")
  expect tab.is_visible("Type the rate in seconds a day, such as +4 or −12.5.")
  plot(tab, "4", "2700")
  expect tab.is_visible("Type the amplitude in whole degrees, from 1 to 360.")
  tab.type("Amplitude (°)", "265")
  tab.click("Change the sign")
  tab.click("Plot it")
  expect tab.texts(css(".last-reading")) == ["Dial up read −4.0 s/day at 265°."]
}

test "restarting the countdown throws away what was typed" {
  tab = open_new_watch()
  wind(tab)
  lay(tab)
  wait(31s)
  tab.type("Rate (s/day)", "7")
  tab.click("Bumped it? Restart the countdown")
  expect tab.texts(role(:timer)) == ["0:30"]
  wait(31s)
  expect tab.value("Rate (s/day)") == ""
}

// The tab is left correcting +1.0, while another reads +12.0 and opens a correction of that.
fn open_overtaken_correction(is_heard: Bool) -> BrowserTab {
  first = open_new_watch()
  time_round(first, ["1"])
  first.click("Fix a typo")
  second = open_unheard_tab(first)
  read_again(second, "12", "280")
  second.click("Fix a typo")
  save_elsewhere(first, saved_text(second), is_heard: is_heard)
  first
}

test "a correction catches up with the reading that it would change" {
  tab = open_overtaken_correction(is_heard: true)
  expect typed(tab) == ("+12.0", "280")
  tab.click("Plot it")
  expect under_dial_up(tab) == ["+1.0 270° replaced +12.0 280°"]
}

test "a correction that hasn't caught up is refused, and she's told why" {
  tab = open_overtaken_correction(is_heard: false)
  tab.click("Plot it")
  expect under_dial_up(tab) == ["+1.0 270° replaced +12.0 280°"]
  expect tab.is_visible("That wasn’t recorded, because this reading has changed in another tab.")
  expect typed(tab) == ("+12.0", "280")
  plot(tab, "11", "280")
  expect under_dial_up(tab) == ["+1.0 270° replaced +11.0 280°"]
}

test "whichever form is left open, and whatever another tab plots, only what it shows is changed" {
  set_time_limit(120s)
  first = open_new_watch()
  wind(first)
  lay(first)
  wait(31s)
  opener = each("", "Fix a typo", "Read it again")
  if opener != "" {
    plot(first, "1")
    first.click(opener)
  }

  second = open_unheard_tab(first)
  plot(second, "2")
  if each(false, true) { read_again(second, "3", after: 1s) }
  second.click("Fix a typo")
  newest = under_dial_up(second)
  save_elsewhere(first, saved_text(second), is_heard: each(false, true))
  is_up_to_date = typed(first) == typed(second)
  plot(first, "4")
  corrected = newest.map(cell => cell.replace(typed(second).0, "+4.0"))
  expect under_dial_up(first) == if is_up_to_date { corrected } else { newest }
  expect first.is_visible(css(".toast")) != is_up_to_date
}

test "a tab that missed a longer settling time can't record early" {
  tab = open_new_watch()
  wind(tab)
  lay(tab)
  wait(40_200ms)
  longer = saved_text(tab).replace(`"settling_seconds":30`, `"settling_seconds":60`)
  save_elsewhere(tab, longer, is_heard: false)
  plot(tab, "4")
  expect tab.is_visible("That wasn’t recorded, because the watch hasn’t settled yet.")
  expect tab.texts(role(:timer)) == ["0:20"] and advice(tab)[1] == "0 of 5 timed"
}

test "a tab that missed an adjustment can't put its old numbers in the new round" {
  tab = open_new_watch()
  wind(tab)
  lay(tab)
  other = open_unheard_tab(tab)
  adjust(other)
  wind(other)
  lay(other)
  wait(31s)
  save_elsewhere(tab, saved_text(other), is_heard: false)
  plot(tab, "4")
  expect tab.is_visible("That wasn’t recorded, because this watch has moved on in another tab.")
  expect advice(tab)[..2] == ["Round 2", "0 of 5 timed"]
}

test "two tabs that read it again at once plot one reading, and change none" {
  one = open_new_watch()
  time_round(one, ["1"])
  one.click("Read it again")
  other = open_unheard_tab(one)
  plot(other, "2")
  if each(false, true) { other.click("Fix a typo") }
  save_elsewhere(one, saved_text(other), is_heard: false)
  plot(one, "3")
  expect one.is_visible("That wasn’t recorded, because this watch has moved on in another tab.")
  expect under_dial_up(one) == ["+1.0 270° replaced +2.0 270°"]
}
