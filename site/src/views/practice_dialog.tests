import test_tabs { BrowserTab, css, wait }
import ./steps { advice, lay, names, open_new_watch, open_quiet_tab, wind }

with test_tabs

fn copy_readings(tab: BrowserTab, count: Int) {
  wind(tab)
  for _ in 0..count {
    lay(tab)
    wait(3100ms)
    tab.click("Type them for me")
    tab.click("Plot it")
  }
}

test "the practice machine wanders until the watch has settled" {
  tab = open_quiet_tab()
  tab.click("Practice on Hasty Harriet")
  wind(tab)
  lay(tab)
  expect tab.texts(css(".machine b")) == ["+13.1", "255°"] and not tab.is_visible("Plot it")
  wait(3100ms)
  expect tab.texts(css(".machine b")) == ["+27.2", "288°"] and tab.is_visible("Plot it")
}

test "Harriet passes after one good nudge" {
  tab = open_quiet_tab()
  tab.click("Practice on Hasty Harriet")
  copy_readings(tab, 5)
  expect advice(tab)[1] == "Slow it by 21.2 s/day"
  tab.click("Record the nudge")
  expect tab.is_disabled("Start round 2")
  tab.type("Regulator", "-10")
  expect tab.is_visible("Moved 10 notches toward − (about 2 s/day each)")
  tab.click("Start round 2")
  tab.reload()
  copy_readings(tab, 5)
  expect tab.texts(css(".strip b")) == ["+7.2", "+5.8", "+2.6", "+2.4", "+0.3"]
  expect advice(tab)[1] == "It passes!"
  tab.click("Record an adjustment")
  expect tab.value("Regulator") == "-10"
}

test "Sam is sent for inspection, and then needs regulating" {
  tab = open_quiet_tab()
  tab.click("Practice on Sleepy Sam")
  copy_readings(tab, 3)
  tab.click("Record the repair")
  tab.click("Start round 2")
  expect tab.has_text(css(".divider"), "Oiled the dry pallet stones")
  copy_readings(tab, 5)
  expect advice(tab)[1] == "Speed it up by 11.7 s/day"
}

test "a click on a lesson's card doesn't erase her try at it" {
  tab = open_quiet_tab()
  tab.click("Practice on Hasty Harriet")
  copy_readings(tab, 1)
  address = tab.address()
  tab.click("All watches")
  tab.click("Practice on Hasty Harriet")
  tab.press("escape")
  tab.visit(address)
  expect tab.texts(css(".logbook .figures")) == ["+27.2 288°"]
}

test "starting a lesson again replaces only that lesson's watch" {
  tab = open_new_watch("Sleepy Sam")
  for name in ["Sleepy Sam", "Wobbly Walter", "Sleepy Sam"] {
    tab.click("All watches")
    tab.click("Practice on {name}")
  }

  tab.click("Start over")
  tab.click("All watches")
  expect names(tab) == ["Sleepy Sam", "Wobbly Walter", "Sleepy Sam"]
}

test "a practice watch's limits can't be made the default" {
  tab = open_quiet_tab()
  tab.click("Practice on Hasty Harriet")
  tab.click("Limits")
  expect tab.value("Settling time (s)") == "3"
  expect not tab.is_visible("Start new watches with these limits")
}
