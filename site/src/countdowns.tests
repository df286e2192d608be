// A page test can't change the clock, so these put the saved times ahead of it. Real leaps are
// tried by changing_clock.mjs and leap_elsewhere.mjs, in site/test.
import test_tabs { role, wait }
import ./views/steps {
  advice, lay, open_new_watch, save_elsewhere, saved_text, step, time_round, wind,
}

with test_tabs

test "if the clock is set back, the countdown starts again instead of stalling" {
  tab = open_new_watch()
  wind(tab)
  lay(tab)
  laid_later = saved_text(tab).replace(`"since":"2027-03-01T09`, `"since":"2027-03-01T10`)
  save_elsewhere(tab, laid_later)
  wait(10_500ms)
  expect tab.texts(role(:timer)) == ["0:20"] and saved_text(tab) != laid_later
}

test "if the clock is set back to before the winding, the guide says to wind" {
  tab = open_new_watch()
  wind(tab)
  lay(tab)
  save_elsewhere(tab, saved_text(tab).replace("2027-03-01", "2027-03-02"))
  expect step(tab) == "Wind it again"
  time_round(tab, ["4"])
  expect advice(tab)[1] == "1 of 5 timed"
}
