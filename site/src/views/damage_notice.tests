import test_tabs { BrowserTab, css }
import ./steps {
  adjust, check_switch, names, open_new_watch, open_quiet_tab, save_elsewhere, save_key, saved_text,
  time_round,
}

with test_tabs

fn open_with(saved: Str) -> BrowserTab {
  tab = open_quiet_tab()
  save_elsewhere(tab, saved, is_heard: false)
  tab.reload()
  tab
}

// Saves A, B and C, with rates of +1, +2 and +3, and makes B's first amplitude 999.
fn open_with_b_damaged(positions: Int = 1) -> BrowserTab {
  var saved = ""
  for (name, rate) in [("A", "1"), ("B", "2"), ("C", "3")] {
    tab = open_new_watch(name)
    time_round(tab, [rate; 5][..positions])
    saved = saved_text(tab)
    tab.close()
  }

  (before, after) = saved.cut_text(`"rate":20,"amplitude":270`)
  open_with(before + `"rate":20,"amplitude":999` + (after else panic("B should have a reading")))
}

fn has_notice(tab: BrowserTab) -> Bool { tab.is_visible(css(".damage")) }

fn download(tab: BrowserTab) -> Text {
  tab.click("Download its text")
  (tab.downloads().last() else panic("nothing was downloaded")).text()
}

test "a damaged watch is set aside until she discards it, and the others work as usual" {
  set_time_limit(120s)
  tab = open_with_b_damaged(positions: 5)
  expect names(tab) == ["C", "A"] and has_notice(tab)
  expect tab.texts(css(".watches .badge")) == ["Passed", "Passed"]
  tab.click("A")
  expect tab.texts(css(".logbook .figures")) == ["+1.0 270°"; 5]
  adjust(tab)
  tab.click("All watches")
  open_new_watch("D").close()
  tab.reload()
  expect names(tab) == ["D", "C", "A"] and has_notice(tab)
  expect tab.texts(css(".watches small")) == ["Round 1", "Round 1", "Round 2"]
  text = download(tab)
  expect text.starts_with(`{"id":2,"name":"B"`) and text.contains(`"amplitude":999`)
  expect text.split_text(`"name"`).list().size == 2
  for name in ["Discard it", "Cancel"] { tab.click(name) }
  expect download(tab) == text
  for name in ["Discard it", "Discard"] { tab.click(name) }
  expect names(tab) == ["D", "C", "A"] and not has_notice(tab)
  tab.reload()
  expect names(tab) == ["D", "C", "A"] and not has_notice(tab)
}

test "a save that can't be split is set aside whole, and outlasts a new watch" {
  tab = open_with("not a save")
  expect names(tab).is_empty() and has_notice(tab)
  open_new_watch("D").close()
  tab.reload()
  expect names(tab) == ["D"] and download(tab) == "not a save"
}

test "damage to the defaults' own name is reported, and the sound watch stays" {
  tab = open_quiet_tab()
  tab.click("Time a watch")
  tab.type("Name or ticket number", "New")
  for name in ["Fine", check_switch, "Start new watches with these limits", "Put it on the bench"] {
    tab.click(name)
  }

  fine = tab.texts(css(".limits span"))
  expect fine[..4] == ["−4.0 to +6.0 s/day", "at least 240°", "6 positions", "60 s to settle"]
  damaged = saved_text(tab).replace(`"defaults"`, `"defaultz"`)
  tab.close()
  later = open_with(damaged)
  expect names(later) == ["New"] and has_notice(later)
  text = download(later)
  expect text.starts_with(`{"defaultz":{"band":{"low":-40,"high":60},"min_amplitude":240`)
  expect text.ends_with(`"checks_next_day":true}}`)
  later.click("New")
  expect later.texts(css(".limits span")) == fine and fine.size == 6
  for name in ["All watches", "Time a watch", "Put it on the bench"] { later.click(name) }
  expect later.texts(css(".limits"))
    == ["−5.0 to +10.0 s/day · at least 220° · 5 positions · 30 s to settle"]
  later.click("All watches")
  later.reload()
  expect names(later) == ["Watch 2", "New"] and download(later) == text
}

test "what was set aside outlasts further damage, whether or not she has saved since" {
  set_time_limit(120s)
  tab = open_with_b_damaged()
  first = download(tab)
  if each(false, true) { open_new_watch("D").close() }
  is_wrecked = each(false, true)
  damaged = if is_wrecked {
    "not a save"
  } else {
    saved_text(tab).replace(`"rate":30`, `"rate":"fast"`)
  }

  tab.close()
  later = open_with(damaged)
  expect names(later).has("A") != is_wrecked
  texts = download(later).lines().map(line => "{line}")
  expect texts.size == 3 and texts[0] == first
  expect texts[2].contains(if is_wrecked { "not a save" } else { `"rate":"fast"` })
}

test "damage to the spare copy hides nothing" {
  tab = open_with("not a save")
  open_new_watch("D").close()
  tab.store(:unsent, "{save_key}-set-aside", "garbled", is_heard: false)
  tab.reload()
  expect names(tab) == ["D"] and download(tab) == "garbled\n\nnot a save"
}

test "a save keeps the text even if there was no room for its spare copy" {
  tab = open_quiet_tab()
  save_elsewhere(tab, "not a save", is_heard: false)
  tab.set_storage_full(true)
  tab.reload()
  tab.set_storage_full(false)
  for name in ["Practice on Sleepy Sam", "All watches"] { tab.click(name) }
  expect tab.stored(:unsent, "{save_key}-set-aside") is none
  tab.reload()
  expect names(tab) == ["Sleepy Sam"] and download(tab) == "not a save"
}

test "a yes discards in every tab, but only what she was asked about" {
  tab = open_with("not a save")
  other = open_quiet_tab()
  tab.click("Discard it")
  save_elsewhere(other, "nor is this")
  tab.click("Discard")
  expect download(other) == "nor is this"
  for name in ["Discard it", "Discard"] { other.click(name) }
  expect not has_notice(tab)
  tab.reload()
  expect not has_notice(tab) and not has_notice(other)
}

test "saved watches that can't be read are reported, and the page still works" {
  warning = "Something that was saved in this browser couldn’t be read, so it has been set aside."
  tab = open_new_watch()
  save_elsewhere(tab, "[")
  tab.reload()
  expect tab.is_visible(warning)
  tab.click("Practice on Sleepy Sam")
  expect tab.is_visible("Wind it fully")
}

test "a discard is saved, even if this tab had no room for the spare copy and another tab had" {
  first = open_quiet_tab()
  save_elsewhere(first, "not a save", is_heard: false)
  first.set_storage_full(true)
  first.reload()
  first.set_storage_full(false)
  open_quiet_tab().close()
  expect first.is_visible(css(".damage"))
  for name in ["Discard it", "Discard"] { first.click(name) }
  first.reload()
  expect not first.is_visible(css(".damage"))
}
