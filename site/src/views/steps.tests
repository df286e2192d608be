// What a repairer does and sees on the page, for the page tests to share.
import json
import test_tabs { BrowserTab, css, open_blank_tab, role, wait }
import time
import ../rules/job { Rest }
import ../rules/kinds { Kind }
import ../rules/limits { Limits, everyday }
import ../rules/units { Rate }
import ../rules/watches { Bench }

// This is spelled out, so that the tests fail if the page stops looking where it used to save.
pub const save_key = "regulating-a-watch"

pub fn saved_text(tab: BrowserTab) -> Text {
  tab.stored(:unsent, save_key) else panic("nothing is saved")
}

// Saves as another tab would. A tab that's frozen doesn't hear of that.
pub fn save_elsewhere(tab: BrowserTab, text: Str, is_heard: Bool = true) {
  tab.store(:unsent, save_key, text, is_heard: is_heard)
}

// Opens the same watch in another browser, so that the first tab misses whatever is done there
// until the test gives it that save.
pub fn open_unheard_tab(first: BrowserTab) -> BrowserTab {
  second = open_quiet_tab(browser: "unheard")
  save_elsewhere(second, saved_text(first))
  second.visit(first.address())
  second
}

// Sound would move a test to Chromium, where waiting out the countdowns is far slower.
pub fn open_quiet_tab(browser: Str = "tab") -> BrowserTab {
  tab = open_blank_tab(browser: browser)
  tab.store(:local, "regulating-a-watch-chime", "false")
  tab.visit("/")
  tab
}

// The watch has the everyday limits: −5.0 to +10.0, 220°, 30 seconds and five positions.
pub fn open_new_watch(name: Str = "Seamaster") -> BrowserTab {
  tab = open_quiet_tab()
  tab.click("Time a watch")
  tab.type("Name or ticket number", name)
  tab.click("Put it on the bench")
  tab
}

pub fn wind(tab: BrowserTab) {
  wait(1s)
  tab.click("It’s fully wound")
}

pub fn lay(tab: BrowserTab) {
  wait(1s)
  tab.click("It’s in place")
}

pub fn plot(tab: BrowserTab, rate: Str, amplitude: Str = "270") {
  tab.type("Rate (s/day)", rate)
  tab.type("Amplitude (°)", amplitude)
  tab.click("Plot it")
}

pub fn time_position(tab: BrowserTab, rate: Str, amplitude: Str = "270", after: Duration = 31s) {
  lay(tab)
  wait(after)
  plot(tab, rate, amplitude)
}

pub fn time_round(tab: BrowserTab, rates: [Str], after: Duration = 31s) {
  wind(tab)
  for rate in rates { time_position(tab, rate, after: after) }
}

pub fn read_again(tab: BrowserTab, rate: Str, amplitude: Str = "270", after: Duration = 20s) {
  wait(after)
  tab.click("Read it again")
  plot(tab, rate, amplitude)
}

pub fn adjust(tab: BrowserTab, work: Str = "Nudged slower", note: Str = "") {
  tab.click("Record an adjustment")
  tab.click(role(:radio, work))
  tab.type("Note (optional)", note)
  tab.click(css("dialog .primary"))
}

pub fn set_limit(tab: BrowserTab, field: Str, typed: Str) {
  tab.click("Limits")
  tab.type(field, typed)
  tab.click("Save")
}

pub fn set_settling_time(tab: BrowserTab, seconds: Int) {
  set_limit(tab, "Settling time (s)", "{seconds}")
}

pub const check_switch = "Next-day check, 24 hours after winding"

pub fn switch_check(tab: BrowserTab) {
  for name in ["Limits", check_switch, "Save"] { tab.click(name) }
}

pub fn advice(tab: BrowserTab) -> List<Text> { tab.texts(css(".advice > *")) }

pub fn step(tab: BrowserTab) -> Text {
  [heading] = tab.texts(css(".step h2")) else panic("the guide should show one step")
  heading
}

pub fn names(tab: BrowserTab) -> List<Text> { tab.texts(css(".watches a")) }

pub fn under_dial_up(tab: BrowserTab) -> List<Text> { tab.texts(css(".logbook td:nth-child(2)")) }

pub fn under_crown_up(tab: BrowserTab) -> List<Text> { tab.texts(css(".logbook td:nth-child(6)")) }

// The rate and the amplitude that are in the form.
pub fn typed(tab: BrowserTab) -> (Text, Text) {
  (tab.value("Rate (s/day)"), tab.value("Amplitude (°)"))
}

// Leaves the watch until this long after its last winding. A hidden page has far fewer timers to
// run, so it shows only for the last few seconds.
pub fn leave_until(tab: BrowserTab, since_winding: Duration) {
  rest = saved_text(tab).cut_text(`"wound_at":"`).1 else panic("it hasn't been wound")
  end = (time.parse(rest.cut('"').0) else panic("that's no time")) + since_winding
  tab.hide()
  wait(end - 3s - Clock.now())
  tab.show()
  wait(3s)
}

// Its check is on, at 190° and 10.0 s/day, and it has been timed at full wind.
pub fn open_checked_watch(after: Duration = 31s) -> BrowserTab {
  tab = open_new_watch()
  switch_check(tab)
  time_round(tab, ["1", "2", "3", "4", "5"], after: after)
  tab
}

pub fn time_next_day(tab: BrowserTab, rates: [Str]) {
  for rate in rates { time_position(tab, rate, "205") }
}

// Times two rounds through the rules, since Chromium is slow to wait out a day. Both have +1 to +5
// at full wind, and these rates the next day.
pub fn open_twice_checked_watch(next_day: [Rate]) -> BrowserTab {
  var bench = Bench()
  id = bench.add("Seamaster", Limits { ..everyday, checks_next_day: true })
  for days_ago in [4, 2] {
    wound_at = Clock.now() - 24h * days_ago
    if days_ago == 2 {
      bench.perform(id, :adjust(work: :slowed, note: ""), wound_at)
    }

    bench.perform(id, :wind, wound_at)
    for kind in Kind.all {
      for index, position in everyday.positions {
        since = wound_at + kind.opens + 1m * index
        rate = if kind is :next_day { next_day[index] } else { 10 + 10 * index }
        amplitude = if kind is :next_day { 205 } else { 270 }
        bench.perform(id, :lay(position), since)
        bench.perform(
          id,
          :record(Rest { position, since, kind }, none, rate, amplitude),
          since + 31s,
        )
      }
    }
  }

  tab = open_quiet_tab()
  save_elsewhere(tab, json.encode(bench))
  tab.click("Seamaster")
  tab
}
