import test_tabs { css, role, wait }
import ./steps {
  advice, lay, open_new_watch, save_elsewhere, saved_text, set_settling_time, step, time_position,
  time_round, typed, under_dial_up, wind,
}

with test_tabs

test "the guide goes from winding through each position, and the drawing follows" {
  tab = open_new_watch()
  expect tab.is_disabled("Time dial up")
  wind(tab)
  for index, name in ["dial up", "dial down", "crown down", "crown left", "crown up"] {
    expect tab.is_visible("Lay it {name}") and tab.is_visible(role(:img, "A watch lying {name}"))
    time_position(tab, "{index - 1}")
  }

  expect tab.texts(css(".strip b")) == ["−1.0", "0.0", "+1.0", "+2.0", "+3.0"]
}

test "she can ask how to lay it in any position, and then think better of it" {
  tab = open_new_watch()
  tab.click("Limits")
  tab.click("Fine")
  tab.click("Save")
  wind(tab)
  for (name, words) in [
    ("dial down", "on its face, with the case back toward the ceiling"),
    ("dial up", "on its back, with the dial looking at the ceiling"),
    ("crown down", "crown pointing at the bench and the 9 on top"),
    ("crown left", "crown to your left and the 6 on top"),
    ("crown up", "crown pointing at the ceiling and the 3 on top"),
    ("crown right", "crown to your right and the 12 on top"),
  ] {
    tab.click("Time {name}")
    expect tab.is_visible("Lay it {name}") and tab.has_text(css(".step"), words)
  }

  tab.click("Never mind")
  expect tab.is_visible("Lay it dial up")
}

test "a position that she picks and then drops from the limits isn't asked for" {
  tab = open_new_watch()
  wind(tab)
  for name in ["Time crown up", "Limits", "Vintage", "Save"] { tab.click(name) }
  expect step(tab) == "Lay it dial up" and not tab.is_visible("Never mind")
}

test "dropping a position while it settles ends its countdown" {
  tab = open_new_watch()
  time_round(tab, ["1", "2", "3", "4"])
  lay(tab)
  expect tab.is_visible("Let it settle, crown up") and tab.is_visible(role(:timer))
  for name in ["Limits", "Crown up", "Save"] { tab.click(name) }
  expect step(tab) == "Put the tweezers down" and not tab.is_visible(role(:timer))
  wait(1m)
  expect step(tab) == "Put the tweezers down"
  for name in ["Limits", "Crown up", "Save"] { tab.click(name) }
  expect step(tab) == "Lay it crown up"
}

test "turning or winding the watch ends its countdown" {
  tab = open_new_watch()
  wind(tab)
  lay(tab)
  wait(20_500ms)
  tab.click("Time dial up")
  expect tab.texts(role(:timer)) == ["0:10"]
  tab.click(each("Time crown up", "I’ve wound it again"))
  lay(tab)
  expect tab.texts(role(:timer)) == ["0:30"]
}

test "a short reading's position is asked for, even if she has dropped it" {
  tab = open_new_watch()
  time_round(tab, ["1", "2", "3", "4"], after: 61s)
  time_position(tab, "5")
  for name in ["Limits", "Crown up", "Save"] { tab.click(name) }
  set_settling_time(tab, 60)
  expect advice(tab)[1..] == ["4 of 5 timed", "Still to time: crown up."]
  expect tab.is_visible("Lay it crown up")
  time_position(tab, "5", after: 61s)
  expect advice(tab)[1] == "It passes!"
}

test "the tile of the position whose form is open leaves that form as it is" {
  (offer, logged) =
    each(("Fix a typo", "+7.0 270°"), ("Read it again", "+1.0 270° replaced +7.0 270°"))
  tab = open_new_watch("New")
  time_round(tab, ["1"])
  tab.click(offer)
  tab.type("Rate (s/day)", "7")
  tab.click("Time dial up again")
  expect typed(tab).0 == "7"
  tab.type("Amplitude (°)", "270")
  tab.click("Plot it")
  expect under_dial_up(tab) == [logged]
}

test "another tile ends Read it again, even if damage to the save has parted it from its reading" {
  tab = open_new_watch()
  time_round(tab, ["1"])
  tab.click("Read it again")
  save_elsewhere(tab, saved_text(tab).replace(`"position":"dial_up"`, `"position":"crown_left"`))
  expect step(tab) == "Read the machine again, crown left"
  tab.click("Time crown up")
  expect step(tab) == "Lay it crown up"
}
