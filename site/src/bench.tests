// Two tabs, one of which has work that it couldn't save.
import json
import test_tabs { BrowserTab, css, wait }
import ./rules/limits { everyday }
import ./rules/units { signed }
import ./views/steps { advice, open_new_watch, open_quiet_tab, time_position, time_round }

with test_tabs

const failure_notice = "Your changes couldn't be saved on this device."

fn rates(tab: BrowserTab) -> List<Text> { tab.texts(css(".strip b")).filter(rate => rate != "–") }

fn names(tab: BrowserTab) -> List<Text> { tab.texts(css(".watches a")) }

// New has a saved reading of +1, and one of +2 that only this tab has. There's room again.
fn open_with_unsaved_reading() -> BrowserTab {
  tab = open_new_watch("New")
  time_round(tab, ["1"])
  tab.set_storage_full(true)
  time_position(tab, "2")
  tab.set_storage_full(false)
  expect tab.has_text(css("body"), failure_notice)
  tab
}

test "a tab saves again once she has made room from another" {
  open_new_watch("Old").close()
  first = open_with_unsaved_reading()
  second = open_quiet_tab()
  for name in ["Remove Old", "Remove"] { second.click(name) }
  for rate in ["3", "4", "5"] { time_position(first, rate) }
  expect not first.has_text(css("body"), failure_notice)
  first.reload()
  expect first.browser_messages().is_empty()
  expect advice(first)[1] == "It passes!"
  expect rates(first) == ["+1.0", "+2.0", "+3.0", "+4.0", "+5.0"]
  first.click("All watches")
  expect names(first) == ["New"]
}

test "a tab saves again after another has added a watch, and both watches keep their readings" {
  first = open_with_unsaved_reading()
  second = open_new_watch("Other")
  time_round(second, ["7"])
  time_position(first, "3")
  for tab in [first, second] { tab.reload() }
  expect advice(first)[1] == "3 of 5 timed" and rates(first) == ["+1.0", "+2.0", "+3.0"]
  expect advice(second)[1] == "1 of 5 timed" and rates(second) == ["+7.0"]
}

test "a discard is saved, even if this tab had no room for the spare copy and another tab had" {
  first = open_quiet_tab()
  first.store(:unsent, bench_key, "not a save", is_heard: false)
  first.set_storage_full(true)
  first.reload()
  first.set_storage_full(false)
  open_quiet_tab().close()
  expect first.is_visible(css(".damage"))
  for name in ["Discard it", "Discard"] { first.click(name) }
  first.reload()
  expect not first.is_visible(css(".damage"))
}

type Row = top | bottom
type Work = time | add_and_time | open_and_time(Row) | remove(Row)
data Turn { is_first_tab: Bool, is_full: Bool, work: Work }
type Turns = List<Turn> where it.size <= 6

fn go_home(tab: BrowserTab) {
  if tab.is_visible("All watches") { tab.click("All watches") }
}

fn add_watch(tab: BrowserTab) {
  go_home(tab)
  for name in ["Time a watch", "Put it on the bench"] { tab.click(name) }
}

fn row_of(row: Row) -> Text {
  if row is :top { ".watches li:first-child" } else { ".watches li:last-child" }
}

fn open_row(tab: BrowserTab, row: Row) {
  go_home(tab)
  if names(tab).is_empty() { add_watch(tab) } else { tab.click(css("{row_of(row)} a")) }
}

fn logged_in(tab: BrowserTab) -> List<Text> {
  tab.texts(css(".logbook .figures")).map(figures => "{figures.cut(' ').0}")
}

fn time_dial_up(tab: BrowserTab, rate: Str) {
  if not tab.is_visible("All watches") { open_row(tab, :top) }
  wait(1s)
  tab.click(
    if tab.is_visible("It’s fully wound") { "It’s fully wound" } else { "I’ve wound it again" }
  )
  tab.click(css(".strip [data-position=dial_up]"))
  time_position(tab, rate, after: 2s)
}

// Each reading has a rate of its own. She gives one up only by removing a watch that shows it.
test "whatever two tabs do, full or not, every reading is saved once there's room" (turns: Turns) {
  set_time_limit(240s)
  var bench = Bench()
  bench.set_defaults(Limits { ..everyday, settling_seconds: 1 })
  for name in ["A", "B"] { _ = bench.add(name, bench.defaults) }
  tabs = [open_quiet_tab(), open_quiet_tab()]
  tabs[0].store(:unsent, bench_key, json.encode(bench))
  for tab in tabs { tab.reload() }
  var wanted = List<Text>()
  for index, turn in turns {
    for tab in tabs { tab.set_storage_full(turn.is_full) }
    tab = tabs[if turn.is_first_tab { 0 } else { 1 }]
    wait(1s)
    match turn.work {
      :time => {}
      :add_and_time => add_watch(tab)
      :open_and_time(row) => open_row(tab, row)
      :remove(row) => {
        open_row(tab, row)
        shown = logged_in(tab)
        wanted.retain(rate => not shown.has(rate))
        go_home(tab)
        for target in [css("{row_of(row)} button"), "Remove"] { tab.click(target) }
        continue
      }
    }

    time_dial_up(tab, signed(index + 1))
    wanted.push(signed(index + 1))
  }

  for tab in tabs { tab.set_storage_full(false) }
  for tab in tabs { add_watch(tab) }
  for tab in tabs { tab.reload() }
  expect tabs.all(tab => tab.browser_messages().is_empty())
  var found = List<Text>()
  go_home(tabs[0])
  for row in 1..=names(tabs[0]).size {
    tabs[0].click(css(".watches li:nth-child({row}) a"))
    found += logged_in(tabs[0])
    go_home(tabs[0])
  }

  expect wanted.filter(rate => not found.has(rate)).is_empty()
}
