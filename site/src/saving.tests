// A tab that has work which it couldn't save.
import json
import random
import test_tabs { BrowserTab, css, role, wait }
import ./rules/limits { Limits, everyday }
import ./rules/units { signed }
import ./views/steps {
  adjust, advice, lay, names, open_new_watch, open_quiet_tab, plot, read_again, save_elsewhere,
  saved_text, set_limit, step, switch_check, time_position, time_round, wind,
}

with test_tabs

const failure_notice = "Your changes couldn't be saved on this device."

fn rates(tab: BrowserTab) -> List<Text> { tab.texts(css(".strip b")).filter(rate => rate != "–") }

test "an adjustment still closes the round when it can't be saved" {
  tab = open_new_watch()
  time_round(tab, ["4"])
  tab.set_storage_full(true)
  adjust(tab)
  expect tab.has_text(css("body"), "saved")
  time_round(tab, ["5", "6"])
  expect advice(tab)[..2] == ["Round 2", "2 of 5 timed"]
}

test "the browser asks before a reload just while something is unsaved" {
  tab = open_new_watch()
  tab.set_storage_full(true)
  adjust(tab)
  has_room_again = each(false, true)
  tab.set_storage_full(not has_room_again)
  wind(tab)
  tab.reload()
  expect tab.browser_messages().has("Leave site?") != has_room_again
  expect (advice(tab)[0] == "Round 2") == has_room_again
}

test "being asked about a winding loses nothing that couldn't be saved" {
  tab = open_new_watch()
  tab.set_storage_full(true)
  switch_check(tab)
  time_round(tab, ["1"; 5])
  for name in ["I’ve wound it again", "No, keep waiting"] { tab.click(name) }
  expect advice(tab)[1] == "Running down"
}

// New has a saved reading of +1, and one of +2 that only this tab has. There's room again.
fn open_with_unsaved_reading() -> BrowserTab {
  tab = open_new_watch("New")
  time_round(tab, ["1"])
  tab.set_storage_full(true)
  time_position(tab, "2")
  tab.set_storage_full(false)
  expect tab.has_text(css("body"), failure_notice)
  tab
}

test "a dismissed notice stays away while saves fail, but the browser still asks before a reload" {
  tab = open_new_watch("New")
  time_round(tab, ["1"])
  tab.set_storage_full(true)
  time_position(tab, "2")
  expect tab.has_text(css("body"), failure_notice)
  tab.click("Dismiss")
  time_position(tab, "3")
  expect not tab.has_text(css("body"), failure_notice)
  has_room_again = each(false, true)
  if has_room_again {
    tab.set_storage_full(false)
    time_position(tab, "4")
  }

  tab.reload()
  expect tab.browser_messages().has("Leave site?") != has_room_again
  expect advice(tab)[1] == if has_room_again { "4 of 5 timed" } else { "1 of 5 timed" }
}

test "a tab saves again once she has made room from another" {
  open_new_watch("Old").close()
  first = open_with_unsaved_reading()
  second = open_quiet_tab()
  for name in ["Remove Old", "Remove"] { second.click(name) }
  for rate in ["3", "4", "5"] { time_position(first, rate) }
  expect not first.has_text(css("body"), failure_notice)
  first.reload()
  expect first.browser_messages().is_empty()
  expect advice(first)[1] == "It passes!"
  expect rates(first) == ["+1.0", "+2.0", "+3.0", "+4.0", "+5.0"]
  first.click("All watches")
  expect names(first) == ["New"]
}

test "a tab saves again after another has added a watch, and both watches keep their readings" {
  first = open_with_unsaved_reading()
  second = open_new_watch("Other")
  time_round(second, ["7"])
  time_position(first, "3")
  for tab in [first, second] { tab.reload() }
  expect advice(first)[1] == "3 of 5 timed" and rates(first) == ["+1.0", "+2.0", "+3.0"]
  expect advice(second)[1] == "1 of 5 timed" and rates(second) == ["+7.0"]
}

test "a tab that missed the other's save joins its work to that at her next change" {
  first = open_with_unsaved_reading()
  var theirs = load(saved_text(first))
  _ = theirs.add("Other", everyday)
  save_elsewhere(first, json.encode(theirs), is_heard: false)
  first.click("I’ve wound it again")
  first.reload()
  expect rates(first) == ["+1.0", "+2.0"] and first.browser_messages().is_empty()
  first.click("All watches")
  expect names(first) == ["Other", "New"]
}

test "a save that a tab missed before its own failed isn't undone either" {
  tab = open_new_watch("New")
  time_round(tab, ["1"])
  var theirs = load(saved_text(tab))
  _ = theirs.add("Other", everyday)
  save_elsewhere(tab, json.encode(theirs), is_heard: false)
  tab.set_storage_full(true)
  time_position(tab, "2")
  tab.set_storage_full(false)
  open_new_watch("Third").close()
  tab.click("I’ve wound it again")
  tab.reload()
  expect rates(tab) == ["+1.0", "+2.0"]
  tab.click("All watches")
  expect names(tab) == ["Third", "Other", "New"]
}

test "if another tab changed or removed the same watch, she's told, and goes on with a copy" {
  first = open_with_unsaved_reading()
  second = open_quiet_tab()
  is_removed = each(false, true)
  if is_removed {
    for name in ["Remove New", "Remove"] { second.click(name) }
  } else {
    second.click("New")
    read_again(second, "9")
  }

  time_position(first, "3")
  wait(1m)
  expect first.texts(css(".toast")).size == 1
  expect first.has_text(css(".toast"), "What you did here is kept as “New (copy)”.")
  for tab in [first, second] { tab.reload() }
  expect first.texts(css("h1")) == ["New (copy)"] and rates(first) == ["+1.0", "+2.0", "+3.0"]
  if is_removed { expect names(second) == ["New (copy)"] } else { expect rates(second) == ["+9.0"] }
}

test "a watch that becomes a copy while it's settling keeps its countdown" {
  first = open_new_watch("New")
  time_round(first, ["1"])
  first.set_storage_full(true)
  time_position(first, "2")
  lay(first)
  first.set_storage_full(false)
  wait(10s)
  second = open_quiet_tab()
  second.click("New")
  set_limit(second, "Name or ticket number", "Ticket 88")
  wait(200ms)
  expect first.texts(css("h1")) == ["New (copy)"] and step(first) == "Let it settle, crown down"
  expect first.texts(role(:timer)) == ["0:20"]
  wait(20s)
  plot(first, "3")
  for tab in [first, second] { tab.reload() }
  expect rates(first) == ["+1.0", "+2.0", "+3.0"] and rates(second) == ["+1.0"]
  expect second.texts(css("h1")) == ["Ticket 88"]
  first.click("All watches")
  expect names(first) == ["New (copy)", "Ticket 88"]
}

// Only this tab has Mine, whose id another tab will give to its next watch.
fn open_with_unsaved_watch() -> BrowserTab {
  tab = open_quiet_tab()
  tab.set_storage_full(true)
  tab.click("Time a watch")
  tab.type("Name or ticket number", "Mine")
  tab.click("Put it on the bench")
  time_round(tab, ["1"])
  tab.set_storage_full(false)
  tab
}

test "if both tabs add a watch, each goes on with its own" {
  first = open_with_unsaved_watch()
  second = open_new_watch("Theirs")
  time_round(second, ["7"])
  time_position(first, "2")
  expect first.count(css(".toast")) == 0
  for tab in [first, second] { tab.reload() }
  expect first.texts(css("h1")) == ["Mine"] and rates(first) == ["+1.0", "+2.0"]
  expect second.texts(css("h1")) == ["Theirs"] and rates(second) == ["+7.0"]
}

test "a question about removing an unsaved watch never comes to be about another tab's" {
  first = open_with_unsaved_watch()
  for name in ["All watches", "Remove Mine"] { first.click(name) }
  open_new_watch("Theirs").close()
  wait(1s)
  first.click("Remove")
  expect first.is_visible("Nothing was done, because another tab has just changed the bench.")
  expect names(first) == ["Mine", "Theirs"]
}

test "at index.html, she can go to All watches to make room, and keep her unsaved readings" {
  open_new_watch("Old").close()
  tab = open_new_watch("New")
  tab.visit("/index.html?watch=2")
  time_round(tab, ["1"])
  tab.set_storage_full(true)
  for rate in ["2", "3"] { time_position(tab, rate) }
  for name in ["All watches", "New"] { tab.click(name) }
  expect advice(tab)[1] == "3 of 5 timed"
  tab.click("All watches")
  tab.set_storage_full(false)
  for name in ["Remove Old", "Remove"] { tab.click(name) }
  tab.reload()
  expect names(tab) == ["New"]
  tab.click("New")
  expect advice(tab)[1] == "3 of 5 timed" and tab.browser_messages().is_empty()
}

type Row = top | bottom
type Work = time | add_and_time | open_and_time | remove

fn go_home(tab: BrowserTab) {
  if tab.is_visible("All watches") { tab.click("All watches") }
}

fn add_watch(tab: BrowserTab) {
  go_home(tab)
  for name in ["Time a watch", "Put it on the bench"] { tab.click(name) }
}

fn row_of(row: Row) -> Text {
  if row is :top { ".watches li:first-child" } else { ".watches li:last-child" }
}

fn open_row(tab: BrowserTab, row: Row) {
  go_home(tab)
  if names(tab).is_empty() { add_watch(tab) } else { tab.click(css("{row_of(row)} a")) }
}

fn logged_in(tab: BrowserTab) -> List<Text> {
  tab.texts(css(".logbook .figures")).map(figures => "{figures.cut(' ').0}")
}

fn time_dial_up(tab: BrowserTab, rate: Str) {
  if not tab.is_visible("All watches") { open_row(tab, :top) }
  wait(1s)
  tab.click(
    if tab.is_visible("It’s fully wound") { "It’s fully wound" } else { "I’ve wound it again" }
  )
  tab.click(css(".strip [data-position=dial_up]"))
  time_position(tab, rate, after: 2s)
}

// Each reading has a rate of its own. She gives one up only by removing a watch that shows it.
test "whatever two tabs do, full or not, every reading is saved once there's room" {
  set_time_limit(120s)
  var dice = random.new(each(0..12))  // A run takes seconds, so there are only a few.
  var bench = Bench()
  bench.set_defaults(Limits { ..everyday, settling_seconds: 1 })
  for name in ["A", "B"] { _ = bench.add(name, bench.defaults) }
  tabs = [open_quiet_tab(), open_quiet_tab()]
  save_elsewhere(tabs[0], json.encode(bench))
  for tab in tabs { tab.reload() }
  var wanted = List<Text>()
  for turn in 1..=6 {
    (tab, row, is_full) = (tabs[dice.below(2)], Row.all[dice.below(2)], dice.below(2) == 0)
    for either in tabs { either.set_storage_full(is_full) }
    wait(1s)
    match Work.all[dice.below(Work.all.size)] {
      :time => {}
      :add_and_time => add_watch(tab)
      :open_and_time => open_row(tab, row)
      :remove => {
        open_row(tab, row)
        shown = logged_in(tab)
        wanted.retain(rate => not shown.has(rate))
        go_home(tab)
        for target in [css("{row_of(row)} button"), "Remove"] { tab.click(target) }
        continue
      }
    }

    time_dial_up(tab, signed(turn))
    wanted.push(signed(turn))
  }

  for tab in tabs { tab.set_storage_full(false) }
  for tab in tabs { add_watch(tab) }
  for tab in tabs { tab.reload() }
  expect tabs.all(tab => tab.browser_messages().is_empty())
  var found = List<Text>()
  go_home(tabs[0])
  for row in 1..=names(tabs[0]).size {
    tabs[0].click(css(".watches li:nth-child({row}) a"))
    found += logged_in(tabs[0])
    go_home(tabs[0])
  }

  expect wanted.filter(rate => not found.has(rate)).is_empty()
}
