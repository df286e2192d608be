import test_tabs { BrowserTab, css, role, wait }
import ./steps {
  adjust, advice, lay, leave_until, open_checked_watch, open_new_watch, open_quiet_tab, plot,
  read_again, saved_text, set_settling_time, step, time_next_day, time_position, time_round, typed,
  under_crown_up, under_dial_up, wind,
}

with test_tabs

const both: List<Text> = ["Fix a typo", "Read it again"]

fn offers(tab: BrowserTab) -> List<Text> { tab.texts(css(".offers button")) }

test "a typo is fixed at once, but timing a position again takes a new wait" {
  tab = open_new_watch()
  time_round(tab, ["1", "22"])
  tab.click("Fix a typo")
  expect tab.is_visible("Correct the dial down reading")
  expect typed(tab) == ("+22.0", "270")
  plot(tab, "2")
  tab.click("Time dial up again")
  lay(tab)
  expect not tab.is_visible("Plot it") and not tab.is_visible("Fix a typo")
  wait(31s)
  expect tab.is_visible("Read the machine, dial up") and tab.value("Rate (s/day)") == ""
  plot(tab, "3")
  expect tab.texts(css(".strip b")) == ["+3.0", "+2.0", "–", "–", "–"]
  expect tab.is_visible("Lay it crown down")
}

test "a correction closes if its reading turns short, and is offered again once that counts" {
  tab = open_new_watch()
  time_round(tab, ["1"])
  tab.click("Fix a typo")
  set_settling_time(tab, 60)
  wait(2m)
  expect step(tab) == "Lay it dial up" and not tab.is_visible("Fix a typo")
  set_settling_time(tab, 30)
  expect step(tab) == "Lay it dial down" and tab.is_visible("Fix a typo")
}

test "reading it again opens an empty form at once, and replaces the earlier reading" {
  tab = open_new_watch()
  wait(20s)  // The two readings then fall in different minutes.
  wind(tab)
  time_position(tab, "8", "265")
  expect tab.has_text(css(".logbook"), "9:00 AM")
  wait(20s)
  always(() => not tab.is_visible(role(:timer)), () => tab.click("Read it again"))
  expect step(tab) == "Read the machine again, dial up" and typed(tab) == ("", "")
  expect tab.is_focused("Rate (s/day)") and offers(tab).is_empty()
  plot(tab, "6.5", "272")
  expect advice(tab)[1] == "1 of 5 timed" and step(tab) == "Lay it dial down"
  expect tab.count(css(".dot")) == 1 and tab.is_visible(role(:img, "Dial up: +6.5 s/day, 272°"))
  expect tab.texts(css(".logbook tbody tr", showing: "Round"))
    == ["Round 1 +8.0 265° replaced +6.5 272° – – – – Mar 1, 2027, 9:01 AM Unfinished"]
}

test "she can read it again and again, and Fix a typo changes only the newest" {
  tab = open_new_watch()
  wind(tab)
  time_position(tab, "8", "265")
  read_again(tab, "6.5", "272")
  read_again(tab, "6", "274")
  tab.click("Fix a typo")
  expect typed(tab) == ("+6.0", "274")
  plot(tab, "6.2", "274")
  for _ in 0..2 {
    expect under_dial_up(tab) == ["+8.0 265° replaced +6.5 272° replaced +6.2 274°"]
    expect offers(tab) == both
    tab.reload()
  }
}

test "it can be read again whatever the verdict, and the new reading is judged" {
  tab = open_new_watch()
  time_round(tab, ["1", "2", "3", "4", "12"])
  expect advice(tab)[1] == "Slow it by 4.0 s/day"
  read_again(tab, "9")
  expect advice(tab)[..2] == ["Round 1", "It passes!"] and tab.texts(css(".spread")) == ["8.0 wide"]
  read_again(tab, "9", "219")
  expect step(tab) == "Inspect the movement" and offers(tab) == both
  expect advice(tab)[2..] == ["Amplitude is below your minimum of 220°: 219° crown up."]
}

test "Never mind changes nothing, and a bump starts a whole countdown" {
  tab = open_new_watch()
  time_round(tab, ["1"])
  saved = saved_text(tab)
  wait(20s)
  tab.click("Read it again")
  tab.type("Rate (s/day)", "3")
  tab.click("Never mind")
  expect under_dial_up(tab) == ["+1.0 270°"] and offers(tab) == both
  expect saved_text(tab) == saved
  tab.click("Read it again")
  expect typed(tab) == ("", "")
  tab.click("Bumped it? Restart the countdown")
  expect tab.texts(role(:timer)) == ["0:30"] and offers(tab).is_empty()
  expect not tab.is_visible("Never mind")
  expect under_dial_up(tab) == ["+1.0 270°"] and advice(tab)[1] == "1 of 5 timed"
}

test "it's offered from a reading until the watch is laid down, wound or adjusted" {
  tab = open_new_watch()
  expect offers(tab).is_empty()
  wind(tab)
  expect offers(tab).is_empty()
  lay(tab)
  wait(31s)
  expect offers(tab).is_empty()
  plot(tab, "1")
  expect offers(tab) == both
  match each("lay", "wind", "adjust") {
    "lay" => lay(tab)
    "wind" => tab.click("I’ve wound it again")
    else => adjust(tab)
  }

  expect offers(tab).is_empty()
}

test "the wait of a reading that's read again runs from the laying down" {
  tab = open_new_watch()
  time_round(tab, ["1"])
  read_again(tab, "2", after: 39s)
  set_settling_time(tab, 60)
  expect under_dial_up(tab) == ["+1.0 270° replaced +2.0 270°"] and advice(tab)[1] == "1 of 5 timed"
  set_settling_time(tab, 71)
  expect advice(tab)[1] == "0 of 5 timed"
}

test "a next-day reading that's read again replaces only its own kind" {
  set_time_limit(120s)
  tab = open_checked_watch()
  leave_until(tab, 24h)
  time_next_day(tab, ["-9.5"])
  expect step(tab) == "Inspect the movement"
  expect advice(tab)[2..] == ["Drift is beyond your limit of 10.0 s/day: −10.5 dial up."]
  read_again(tab, "-8", "205")
  expect advice(tab)[1] == "Check due" and step(tab) == "Lay it dial down"
  expect under_dial_up(tab) == ["+1.0 270°", "−9.5 205° replaced −8.0 205° drift −9.0"]
}

test "a practice watch can be read again, and the form outlasts a reload" {
  tab = open_quiet_tab()
  tab.click("Practice on Hasty Harriet")
  time_round(tab, ["30"], after: 4s)
  tab.click("Read it again")
  tab.reload()
  expect step(tab) == "Read the machine again, dial up" and typed(tab) == ("", "")
  for name in ["Type them for me", "Plot it"] { tab.click(name) }
  expect under_dial_up(tab) == ["+30.0 270° replaced +27.2 288°"]
}

test "it's still offered during a correction, and after a tile is picked from either form" {
  tab = open_new_watch()
  time_round(tab, ["1"])
  tab.click(each("Fix a typo", "Read it again"))
  tab.click("Time crown up")
  expect step(tab) == "Lay it crown up" and offers(tab) == both
  tab.click("Fix a typo")
  expect offers(tab) == ["Read it again"]
  tab.click("Read it again")
  expect typed(tab) == ("", "")
  plot(tab, "2")
  expect under_dial_up(tab) == ["+1.0 270° replaced +2.0 270°"]
}

test "a short reading can be read again, once the watch has lain for the new settling time" {
  tab = open_new_watch()
  time_round(tab, ["1"])
  set_settling_time(tab, 60)
  expect offers(tab) == ["Read it again"]
  expect tab.texts(css(".last-reading"))
    == ["Dial up read +1.0 s/day at 270°, but needs to settle longer."]
  wait(20_500ms)
  tab.click("Read it again")
  expect tab.texts(role(:timer)) == ["0:09"] and not tab.is_visible("Plot it")
  tab.click("Never mind")
  wait(9s)
  always(() => not tab.is_visible(role(:timer)), () => tab.click("Read it again"))
  plot(tab, "2")
  expect under_dial_up(tab) == ["+1.0 270° replaced +2.0 270°"] and advice(tab)[1] == "1 of 5 timed"
}

test "the offer and its form end with the reading's hours, and a typo can still be fixed" {
  set_time_limit(120s)
  tab = open_checked_watch()
  leave_until(tab, 2h - 1s)
  expect offers(tab) == both
  if each(false, true) { tab.click("Read it again") }
  wait(2s)
  expect offers(tab) == ["Fix a typo"] and not tab.is_visible("Plot it")
  leave_until(tab, 24h)
  expect offers(tab) == ["Fix a typo"] and step(tab) == "Lay it dial up"
  tab.click("Fix a typo")
  plot(tab, "6")
  expect under_crown_up(tab) == ["+6.0 270°"]
}

test "another tab shows no countdown either, however long ago it last ticked" {
  one = open_new_watch()
  time_round(one, ["1"])
  other = open_quiet_tab()
  other.click("Seamaster")
  set_settling_time(one, 60)
  wait(1m)
  always(() => not other.is_visible(role(:timer)), () => one.click("Read it again"))
  expect typed(other) == ("", "")
}
