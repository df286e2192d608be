import json
import test_tabs { css, role, wait }
import ../rules/limits { everyday }
import ../rules/watches { Bench }
import ../rules/wording { short_mark }
import ./steps {
  adjust, advice, leave_until, open_checked_watch, open_new_watch, open_quiet_tab, plot,
  save_elsewhere, set_limit, set_settling_time, switch_check, time_next_day, time_position,
  time_round, under_crown_up, wind,
}

with test_tabs

test "each round is listed with the verdict of its own limits" {
  tab = open_new_watch()
  expect not tab.is_visible(role(:heading, "Logbook"))
  time_round(tab, ["24", "22", "16", "18"])
  time_position(tab, "9", "230")
  adjust(tab)
  tab.click("Limits")
  tab.click("Vintage")
  tab.type("Settling time (s)", "30")
  tab.click("Save")
  time_round(tab, ["14", "-3"])
  time_position(tab, "6", "195")
  expect tab.texts(css(".logbook th")) == [
    "Round", "Dial up", "Dial down", "Crown down", "Crown left", "Crown up", "Last reading",
    "Verdict",
  ]
  expect tab.texts(css(".logbook tbody tr", showing: "Round")) == [
    "Round 2 +14.0 270° −3.0 270° +6.0 195° – – Mar 1, 2027, 9:04 AM Passed",
    "Round 1 +24.0 270° +22.0 270° +16.0 270° +18.0 270° +9.0 230° Mar 1, 2027, 9:02 AM Regulate",
  ]
  expect tab.texts(css(".logbook .beyond")) == ["+24.0", "+22.0", "+16.0", "+18.0"]
}

test "the first round can still be reached after a long afternoon" {
  set_time_limit(120s)
  tab = open_new_watch()
  time_round(tab, ["24"])
  for _ in 0..25 { adjust(tab) }
  expect tab.count(css(".earlier")) == 25
  expect tab.texts(css(".logbook .figures")) == ["+24.0 270°"]
  tab.click(css(".logbook th button"))
  expect tab.texts(css(".logbook td", showing: "Round"))
    == List.filled_by(26, index => "Round {index + 1}")
}

test "the printed sheet has the results, and not the guide" {
  set_time_limit(120s)
  tab = open_new_watch()
  time_round(tab, ["4"])
  expect tab.is_visible(css(".guide"))
  tab.resize(700, 1000)
  tab.set_printing(true)
  expect not tab.is_visible(css(".guide"))
  expect tab.is_visible(css(".chart")) and tab.is_visible(css(".logbook table"))
  expect not tab.overflows_horizontally(css("html"))
}

test "the printed logbook has every round" {
  set_time_limit(120s)
  count = each(1, 26, 101)
  var bench = Bench()
  id = bench.add("Seamaster", everyday)
  for _ in 1..count {
    bench.perform(id, :adjust(work: :slowed, note: ""), Moment.epoch())
  }

  tab = open_quiet_tab()
  save_elsewhere(tab, json.encode(bench))
  tab.click("Seamaster")
  time_round(tab, ["4"])
  tab.set_printing(true)
  expect tab.texts(css(".logbook td", showing: "Round"))
    == List.filled_by(count, index => "Round {count - index}")
}

test "a typo that's fixed two hours later keeps its time, and leaves no trace" {
  set_time_limit(120s)
  tab = open_new_watch()
  time_round(tab, ["1", "2", "3", "4", "30"])
  wait(2h)
  tab.click("Fix a typo")
  plot(tab, "3")
  expect advice(tab)[1] == "It passes!" and not tab.screen().contains("+30.0")
  expect tab.texts(css(".logbook tbody tr", showing: "Round"))
    == ["Round 1 +1.0 270° +2.0 270° +3.0 270° +4.0 270° +3.0 270° Mar 1, 2027, 9:02 AM Passed"]
  set_settling_time(tab, 60)
  expect tab.texts(css(".logbook small")) == [short_mark; 5] and advice(tab)[1] == "0 of 5 timed"
}

test "an earlier round keeps its pass, beside the settling time that it was judged by" {
  tab = open_new_watch()
  time_round(tab, ["1"; 5])
  adjust(tab)
  set_settling_time(tab, 600)
  expect tab.texts(css(".logbook td.card-top")) == ["Unfinished", "Passed 30 s to settle"]
  expect tab.count(css(".pale")) == 5
}

test "an earlier round keeps its pass under a higher minimum amplitude, with no note or mark" {
  tab = open_new_watch("New")
  set_limit(tab, "Minimum amplitude (°)", "180")
  wind(tab)
  for rate in ["1", "2", "3", "4", "5"] { time_position(tab, rate, "200") }
  adjust(tab)
  set_limit(tab, "Minimum amplitude (°)", "240")
  expect tab.texts(css(".logbook td.card-top")) == ["Unfinished", "Passed"]
  expect tab.count(css(".logbook .beyond")) == 0
  wind(tab)
  time_position(tab, "1", "200")
  expect advice(tab)[2..] == ["Amplitude is below your minimum of 240°: 200° dial up."]
  expect tab.texts(css(".logbook .beyond")) == ["200°"]
  expect tab.texts(css(".logbook tbody tr:first-child .beyond")) == ["200°"]
}

test "timing a position again leaves a trace, on screen and in print" {
  set_time_limit(120s)
  all_three = "+30.0 270° replaced +12.0 270° replaced +5.0 270°"
  tab = open_new_watch()
  time_round(tab, ["1", "2", "3", "4", "30"])
  for rate in ["12", "5"] {
    tab.click("Time crown up again")
    time_position(tab, rate)
  }

  expect advice(tab)[1] == "It passes!" and tab.count(css(".dot")) == 5
  expect under_crown_up(tab) == [all_three]
  adjust(tab)
  tab.reload()
  for is_printing in [false, true] {
    tab.set_printing(is_printing)
    expect under_crown_up(tab) == ["–", all_three] and tab.count(css(".pale")) == 5
    expect tab.texts(css(".logbook s")) == ["+30.0 270°", "+12.0 270°"]
  }
}

test "a short reading that's replaced never counts again" {
  tab = open_new_watch()
  time_round(tab, ["1", "2", "3", "4"], after: 130s)
  time_position(tab, "30")
  expect tab.is_visible("Inspect the movement") and tab.is_visible("Fix a typo")
  set_settling_time(tab, 120)
  expect advice(tab)[1] == "4 of 5 timed"
  expect tab.is_visible("Lay it crown up") and not tab.is_visible("Fix a typo")
  time_position(tab, "5", after: 121s)
  expect advice(tab)[1] == "It passes!"
  set_settling_time(tab, 30)
  expect advice(tab)[1] == "It passes!"
  expect under_crown_up(tab) == ["+30.0 270° replaced +5.0 270°"]
}

test "next-day readings have their own line, and replace only their own kind" {
  set_time_limit(120s)
  tab = open_checked_watch()
  leave_until(tab, 24h)
  time_next_day(tab, ["-9", "12", "3", "4"])
  time_position(tab, "5", "190")
  for _ in 0..2 {
    expect advice(tab)[1] == "It passes!" and tab.texts(css(".spread")) == ["4.0 wide"]
    expect tab.texts(css(".logbook tbody tr", showing: "Round")) == [
      "Round 1 +1.0 270° +2.0 270° +3.0 270° +4.0 270° +5.0 270° Mar 1, 2027, 9:02 AM Passed",
      "Round 1, next day −9.0 205° drift −10.0 +12.0 205° drift +10.0 +3.0 205° drift 0.0 +4.0 205° drift 0.0 +5.0 190° drift 0.0 Mar 2, 2027, 9:02 AM",
    ]
    expect tab.count(css(".beyond")) == 0
    tab.reload()
  }

  leave_until(tab, 25h)
  tab.click("Time crown up again")
  time_next_day(tab, ["6"])
  both: List<Text> = ["+5.0 270°", "+5.0 190° replaced +6.0 205° drift +1.0"]
  expect advice(tab)[1] == "It passes!" and under_crown_up(tab) == both
  adjust(tab)
  switch_check(tab)
  expect under_crown_up(tab)[1..] == both and tab.count(css(".logbook .drift")) == 5
  expect tab.texts(css(".logbook td.card-top"))[..2]
    == ["Unfinished", "Passed next day at least 190° drift up to 10.0 s/day"]
}

test "next-day readings follow her limits, and aren't judged with the check off" {
  set_time_limit(120s)
  tab = open_checked_watch(after: 61s)
  leave_until(tab, 24h)
  time_next_day(tab, ["0", "1", "2", "3", "4"])
  expect advice(tab)[1] == "It passes!"
  set_settling_time(tab, 60)
  expect advice(tab)[1] == "Check due" and not tab.is_visible("Fix a typo")
  expect under_crown_up(tab) == ["+5.0 270°", "+4.0 205° {short_mark}"]
  for marks in [".strip small", ".strip .next-day small", ".logbook small"] {
    expect tab.texts(css(marks)) == [short_mark; 5]
  }

  set_settling_time(tab, 30)
  set_limit(tab, "Greatest drift (s/day)", "0.9")
  fault = "Drift is beyond your limit of 0.9 s/day: −1.0 dial up, −1.0 dial down, −1.0 crown down, −1.0 crown left, −1.0 crown up."
  expect advice(tab)[2..] == [fault] and tab.texts(css(".logbook .beyond")) == ["−1.0"; 5]
  switch_check(tab)
  expect advice(tab)[1] == "It passes!" and tab.count(css(".dot")) == 5
  expect tab.texts(css(".logbook small")) == ["not judged"; 5]
  expect tab.count(css(".drift, .beyond, .next-day")) == 0
  switch_check(tab)
  expect advice(tab)[2..] == [fault]
  set_limit(tab, "Next-day minimum amplitude (°)", "206")
  expect tab.texts(css(".logbook .beyond"))[..2] == ["205°", "−1.0"]
}

test "an earlier pass that had no check says so, on a sheet whose heading has one" {
  tab = open_new_watch()
  time_round(tab, ["1"; 5])
  adjust(tab)
  switch_check(tab)
  expect tab.texts(css(".logbook td.card-top")) == ["Unfinished", "Passed no next-day check"]
}
