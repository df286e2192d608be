// Two tabs, one of which has work that it couldn't save.
import test_tabs { BrowserTab, css }
import ./views/steps { advice, open_new_watch, open_quiet_tab, time_position, time_round }

with test_tabs

const failure_notice = "Your changes couldn't be saved on this device."

fn rates(tab: BrowserTab) -> List<Text> { tab.texts(css(".strip b")).filter(rate => rate != "–") }

fn names(tab: BrowserTab) -> List<Text> { tab.texts(css(".watches a")) }

// New has a saved reading of +1, and one of +2 that only this tab has. There's room again.
fn open_with_unsaved_reading() -> BrowserTab {
  tab = open_new_watch("New")
  time_round(tab, ["1"])
  tab.set_storage_full(true)
  time_position(tab, "2")
  tab.set_storage_full(false)
  expect tab.has_text(css("body"), failure_notice)
  tab
}

test "a tab saves again once she has made room from another" {
  open_new_watch("Old").close()
  first = open_with_unsaved_reading()
  second = open_quiet_tab()
  for name in ["Remove Old", "Remove"] { second.click(name) }
  for rate in ["3", "4", "5"] { time_position(first, rate) }
  expect not first.has_text(css("body"), failure_notice)
  first.reload()
  expect first.browser_messages().is_empty()
  expect advice(first)[1] == "It passes!"
  expect rates(first) == ["+1.0", "+2.0", "+3.0", "+4.0", "+5.0"]
  first.click("All watches")
  expect names(first) == ["New"]
}

test "a tab saves again after another has added a watch, and both watches keep their readings" {
  first = open_with_unsaved_reading()
  second = open_new_watch("Other")
  time_round(second, ["7"])
  time_position(first, "3")
  for tab in [first, second] { tab.reload() }
  expect advice(first)[1] == "3 of 5 timed" and rates(first) == ["+1.0", "+2.0", "+3.0"]
  expect advice(second)[1] == "1 of 5 timed" and rates(second) == ["+7.0"]
}

test "a discard is saved, even if this tab had no room for the spare copy and another tab had" {
  first = open_quiet_tab()
  first.store(:unsent, bench_key, "not a save", is_heard: false)
  first.set_storage_full(true)
  first.reload()
  first.set_storage_full(false)
  open_quiet_tab().close()
  expect first.is_visible(css(".damage"))
  for name in ["Discard it", "Discard"] { first.click(name) }
  first.reload()
  expect not first.is_visible(css(".damage"))
}
