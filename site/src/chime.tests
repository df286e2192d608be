// When its tones sound is checked by site/test/sound_and_motion.mjs.
import test_tabs { open_tab, wait }
import ./views/steps { lay, wind }

with test_tabs

test "a countdown ends normally with the chime on, and the chime stays off once it's turned off" {
  set_time_limit(120s)
  tab = open_tab("/")
  tab.click("Practice on Hasty Harriet")
  expect tab.attribute("Chime when settled", "aria-pressed") == "true"
  wind(tab)
  lay(tab)
  wait(4s)
  expect tab.is_visible("Plot it")
  tab.click("Chime when settled")
  tab.reload()
  expect tab.attribute("Chime when settled", "aria-pressed") == "false"
}
