import test_tabs { BrowserTab, css, open_tab, role }
import ./steps {
  adjust, advice, check_switch, lay, open_new_watch, set_limit, switch_check, time_round, wind,
}

with test_tabs

const everyday_line = "−5.0 to +10.0 s/day · at least 220° · 5 positions · 30 s to settle"

test "her own limits are saved for this watch alone" {
  tab = open_new_watch()
  tab.click("Limits")
  tab.type("Slowest rate (s/day)", "-2.5")
  tab.type("Fastest rate (s/day)", "8")
  tab.type("Minimum amplitude (°)", "250")
  tab.type("Settling time (s)", "20")
  tab.click(role(:checkbox, "Crown right"))
  tab.click("Save")
  tab.reload()
  expect tab.is_visible("−2.5 to +8.0 s/day · at least 250° · 6 positions · 20 s to settle")
  expect open_new_watch().is_visible(everyday_line)
}

test "a watch can be renamed, and keeps its rounds" {
  tab = open_new_watch()
  time_round(tab, ["24"])
  adjust(tab)
  time_round(tab, ["4"])
  tab.click("Limits")
  tab.type("Name or ticket number", "Ticket 88")
  tab.click("Save")
  expect tab.texts(css("h1")) == ["Ticket 88"]
  expect tab.texts(css(".logbook .figures")) == ["+4.0 270°", "+24.0 270°"]
}

test "new defaults are for later watches, and leave the others alone" {
  first = open_new_watch()
  tab = open_tab("/")
  tab.click("Time a watch")
  tab.click("Vintage")
  tab.click("Start new watches with these limits")
  tab.click("Put it on the bench")
  later = open_new_watch()
  expect later.is_visible("−10.0 to +30.0 s/day · at least 190° · 3 positions · 45 s to settle")
  expect first.is_visible(everyday_line)
}

test "limits that make no sense are explained, and aren't saved" {
  tab = open_new_watch()
  for (field, typed, mistake) in [
    ("Slowest rate (s/day)", "", Mistake.rate),
    ("Slowest rate (s/day)", "10", Mistake.order),
    ("Minimum amplitude (°)", "2200", Mistake.amplitude),
    ("Settling time (s)", "0", Mistake.settling),
    ("Next-day minimum amplitude (°)", "361", Mistake.next_day),
    ("Greatest drift (s/day)", "-1", Mistake.drift),
    ("Greatest drift (s/day)", "1000", Mistake.drift),
  ] {
    tab.click("Limits")
    tab.type(field, typed)
    tab.click("Save")
    expect tab.is_visible(mistake.message)
    tab.click("Cancel")
    expect tab.is_visible(everyday_line)
  }
}

test "mistakes are given one at a time, and a blank name and the greatest limits are accepted" {
  tab = open_new_watch("New")
  tab.click("Limits")
  tab.type("Name or ticket number", "  ")
  tab.type("Minimum amplitude (°)", "0")
  tab.type("Settling time (s)", "3601")
  for (mistake, field, mended) in [
    (Mistake.amplitude, "Minimum amplitude (°)", "360"),
    (Mistake.settling, "Settling time (s)", "3600"),
  ] {
    tab.click("Save")
    expect tab.texts(css("dialog .danger")) == [mistake.message]
    tab.type(field, mended)
  }

  tab.click("Save")
  expect tab.texts(css("h1")) == ["Watch 1"]
  wind(tab)
  lay(tab)
  expect tab.texts(role(:timer)) == ["60:00"]
}

test "a mistake's message goes however she mends it" {
  tab = open_new_watch()
  tab.click("Limits")
  tab.type("Settling time (s)", "0")
  tab.click("Save")
  expect tab.is_visible(Mistake.settling.message)
  control = each("Settling time (s)", "Vintage", "Everyday", "Fine")
  if control == "Settling time (s)" { tab.type(control, "20") } else { tab.click(control) }
  expect not tab.is_visible(Mistake.settling.message)
}

test "a round needs a position" {
  tab = open_new_watch()
  tab.click("Limits")
  for position in everyday.positions { tab.click(role(:checkbox, position.label)) }
  tab.click("Save")
  expect tab.is_visible("Choose at least one position.")
}

test "renaming a watch doesn't bring back limits that another tab has tightened" {
  tab = open_new_watch()
  time_round(tab, ["9"; 5], after: 61s)
  tab.click("Limits")
  other = open_tab(tab.address())
  for name in ["Limits", "Fine", "Save"] { other.click(name) }
  tab.type("Name or ticket number", "Ticket 88")
  tab.click("Save")
  expect advice(other)[1] == "5 of 6 timed"
}

// Each thing that the form can change, and what the heading says once `change` has changed it.
table Setting | changed: Str {
  ticket      | "Ticket 88"
  band        | "−5.0 to +8.0 s/day"
  amplitude   | "at least 250°"
  settling    | "45 s to settle"
  positions   | "6 positions"
}

fn change(tab: BrowserTab, setting: Setting) {
  match setting {
    :ticket => tab.type("Name or ticket number", "Ticket 88")
    :band => tab.type("Fastest rate (s/day)", "8")
    :amplitude => tab.type("Minimum amplitude (°)", "250")
    :settling => tab.type("Settling time (s)", "45")
    :positions => tab.click(role(:checkbox, "Crown right"))
  }
}

test "whichever settings two tabs change at once, both changes are kept" {
  set_time_limit(120s)
  (first, second) = (Setting.all[each(0..5)], Setting.all[each(0..5)])
  one = open_new_watch()
  other = open_tab(one.address())
  for tab in [one, other] { tab.click("Limits") }
  change(one, first)
  change(other, second)
  for tab in [one, other] { tab.click("Save") }
  for setting in Setting.all {
    expect one.has_text(css("hgroup"), setting.changed) == [first, second].has(setting)
  }
}

test "the check begins switched off, and the heading has its limits just while it's on" {
  tab = open_new_watch()
  switch_check(tab)
  expect tab.is_visible("{everyday_line} · next day at least 190° · drift up to 10.0 s/day")
  for edge in ["0.0", "999.9"] {
    set_limit(tab, "Greatest drift (s/day)", edge)
    expect tab.is_visible("drift up to {edge} s/day")
  }

  switch_check(tab)
  expect tab.is_visible(everyday_line)
}

test "the check outlasts suggested limits, and can be the default for all but practice watches" {
  tab = open_new_watch()
  for name in ["Limits", check_switch] { tab.click(name) }
  tab.type("Next-day minimum amplitude (°)", "175")
  tab.type("Greatest drift (s/day)", "7.5")
  tab.click("Vintage")
  expect tab.attribute("Vintage", "aria-pressed") == "true"
  for name in ["Everyday", "Start new watches with these limits", "Save"] { tab.click(name) }
  later = open_new_watch()
  expect later.is_visible("{everyday_line} · next day at least 175° · drift up to 7.5 s/day")
  for name in ["All watches", "Practice on Sleepy Sam", "Limits"] { later.click(name) }
  expect not later.is_visible(check_switch) and not later.screen().contains("drift")
}

test "three tabs can each change one of the check's settings at once" {
  one = open_new_watch()
  tabs = [one, open_tab(one.address()), open_tab(one.address())]
  for tab in tabs { tab.click("Limits") }
  tabs[0].click(check_switch)
  tabs[1].type("Next-day minimum amplitude (°)", "175")
  tabs[2].type("Greatest drift (s/day)", "7.5")
  for index in each([0, 1, 2], [2, 1, 0]) { tabs[index].click("Save") }
  expect one.is_visible("{everyday_line} · next day at least 175° · drift up to 7.5 s/day")
}
