// A form that's left open in a tab which is frozen, or which she leaves and comes Back to.
import test_tabs { BrowserTab, css, wait }
import ./steps {
  lay, open_new_watch, open_unheard_tab, plot, read_again, save_elsewhere, saved_text, time_round,
  typed, under_dial_up, wind,
}

with test_tabs

// The tab is left correcting +1.0, while another reads +12.0 and opens a correction of that.
fn open_overtaken_correction(is_heard: Bool) -> BrowserTab {
  first = open_new_watch()
  time_round(first, ["1"])
  first.click("Fix a typo")
  second = open_unheard_tab(first)
  read_again(second, "12", "280")
  second.click("Fix a typo")
  save_elsewhere(first, saved_text(second), is_heard: is_heard)
  first
}

test "a correction catches up with the reading that it would change" {
  tab = open_overtaken_correction(is_heard: true)
  expect typed(tab) == ("+12.0", "280")
  tab.click("Plot it")
  expect under_dial_up(tab) == ["+1.0 270° replaced +12.0 280°"]
}

test "a correction that hasn't caught up is refused, and she's told why" {
  tab = open_overtaken_correction(is_heard: false)
  tab.click("Plot it")
  expect under_dial_up(tab) == ["+1.0 270° replaced +12.0 280°"]
  expect tab.is_visible("That wasn’t recorded, because this reading has changed in another tab.")
  expect typed(tab) == ("+12.0", "280")
  plot(tab, "11", "280")
  expect under_dial_up(tab) == ["+1.0 270° replaced +11.0 280°"]
}

test "whichever form is left open, and whatever another tab plots, only what it shows is changed" {
  set_time_limit(120s)
  first = open_new_watch()
  wind(first)
  lay(first)
  wait(31s)
  opener = each("", "Fix a typo", "Read it again")
  if opener != "" {
    plot(first, "1")
    first.click(opener)
  }

  second = open_unheard_tab(first)
  plot(second, "2")
  if each(false, true) { read_again(second, "3", after: 1s) }
  second.click("Fix a typo")
  newest = under_dial_up(second)
  save_elsewhere(first, saved_text(second), is_heard: each(false, true))
  is_up_to_date = typed(first) == typed(second)
  plot(first, "4")
  corrected = newest.map(cell => cell.replace(typed(second).0, "+4.0"))
  expect under_dial_up(first) == if is_up_to_date { corrected } else { newest }
  expect first.is_visible(css(".toast")) != is_up_to_date
}
