import test_tabs { BrowserTab, css, role, wait }
import ./steps {
  adjust, advice, leave_until, time_next_day, open_new_watch, open_twice_checked_watch,
  switch_check, set_settling_time, time_position, time_round, wind,
}

with test_tabs

// Reads rates off the picture as a person would, by the band's edges at −5 and +10.
fn rate_at(tab: BrowserTab, x: F64) -> F64 {
  band = tab.bounding_boxes(css(".band"))[0]
  (-5.0 + 15.0 * (x - band.x) / band.width).round()
}

fn drawn_rates(tab: BrowserTab, selector: Str) -> List<F64> {
  wait(1s)
  tab.bounding_boxes(css(selector)).map(box => rate_at(tab, box.x + box.width / 2.0))
}

test "dots, labels and the bracket are drawn at their rates" {
  set_time_limit(120s)
  tab = open_new_watch()
  time_round(tab, ["12", "-2"])
  time_position(tab, "3", "210")
  expect drawn_rates(tab, ".dot") == [12.0, -2.0, 3.0]
  expect tab.texts(css(".labels span")) == ["−10", "−5", "0", "+5", "+10", "+15"]
  expect drawn_rates(tab, ".labels span") == [-10.0, -5.0, 0.0, 5.0, 10.0, 15.0]
  bracket = tab.bounding_box(css(".bracket"))
  expect (rate_at(tab, bracket.x), rate_at(tab, bracket.x + bracket.width)) == (-2.0, 12.0)
  expect tab.texts(css(".position .figures")) == ["+12.0 270°", "−2.0 270°", "+3.0 210°"]
  expect tab.texts(css(".chart .beyond")) == ["+12.0", "210°"]
  expect tab.texts(css(".spread")) == ["14.0 wide"]
}

// site/test/pale_dots.mjs checks their colors.
test "earlier rounds stay as smaller dots, newest first" {
  set_time_limit(120s)
  tab = open_new_watch()
  time_round(tab, ["40", "36"])
  adjust(tab)
  time_round(tab, ["-20"])
  adjust(tab, "Nudged faster")
  time_round(tab, ["4"])
  expect drawn_rates(tab, ".dot:not(.pale)") == [4.0]
  expect drawn_rates(tab, ".pale") == [-20.0, 40.0, 36.0]
  current = tab.bounding_box(css(".current .dot"))
  for pale in tab.bounding_boxes(css(".earlier .dot")) {
    expect 0.4 < pale.width / current.width < 0.75 and 0.4 < pale.height / current.height < 0.75
  }

  expect tab.texts(css(".earlier > span")) == ["Round 2", "0.0 wide", "Round 1", "4.0 wide"]
  expect tab.texts(css(".divider")) == [
    "Nudged faster on Mar 1, 2027, 9:01 AM · the dots moved +24.0 s/day on average",
    "Nudged slower on Mar 1, 2027, 9:01 AM · the dots moved −60.0 s/day on average",
  ]

  tab.click("Zoom in on this round")
  expect drawn_rates(tab, ".dot") == [4.0, -10.0, 15.0, 15.0]
  expect (tab.count(css(".off-left")), tab.count(css(".off-right"))) == (1, 2)
}

test "a nudge's effect is measured only where both rounds have a reading" {
  tab = open_new_watch()
  time_round(tab, ["30", "20", "25"])
  adjust(tab, note: "a hair")
  wind(tab)
  tab.click("Time crown up")
  time_position(tab, "0")
  expect not tab.has_text(css(".divider"), "moved")
  for rate in ["10", "3"] { time_position(tab, rate) }
  expect tab.has_text(css(".divider"), "Nudged slower on Mar 1, 2027, 9:01")
  expect tab.has_text(css(".divider"), "“a hair” · the dots moved −18.5 s/day on average")
  expect tab.is_visible(role(:img, "Crown down: +25.0 s/day, 270°"))
}

test "the rings are drawn where the advised slide would put the dots" {
  set_time_limit(120s)
  tab = open_new_watch()
  time_round(tab, ["25", "22", "16", "18", "20"])
  expect drawn_rates(tab, ".landing") == [7.0, 4.0, -2.0, 0.0, 2.0]
}

test "trying a slide changes no verdict, and a new reading brings back the advised one" {
  tab = open_new_watch()
  time_round(tab, ["24", "22", "16", "18", "20"])
  expect tab.is_visible("A slide of −17.5 s/day puts 5 of 5 in the band.")
  tab.type("Try a slide", "100")
  expect tab.is_visible("A slide of −10.0 s/day puts 3 of 5 in the band.")
  expect tab.is_visible("Slow it by 17.5 s/day")
  tab.click("Time dial up again")
  time_position(tab, "26")
  expect tab.is_visible("A slide of −18.5 s/day puts 5 of 5 in the band.")
}

test "the advised slide is printed, and never one that she was only trying" {
  set_time_limit(120s)
  tab = open_new_watch()
  is_slide_advised = each(true, false)
  time_round(tab, ["25", "22", "16", "18", if is_slide_advised { "20" } else { "0" }])
  tab.set_printing(true)
  expect tab.is_visible(css(".landing")) == is_slide_advised
  for thumb in ["-80", "30", "280"] {
    tab.set_printing(false)
    tab.type("Try a slide", thumb)
    expect tab.is_visible(css(".landing"))
    tab.set_printing(true)
    expect tab.is_visible(css(".dot")) and not tab.is_visible(css(".landing, .trail"))
  }
}

test "a cluster is marked once it's wider than the band, and she can see that it won't fit" {
  tab = open_new_watch()
  time_round(tab, ["10", "-5"])
  expect tab.count(css(".too-wide")) == 0 and not tab.is_visible("Try a slide")
  time_position(tab, "-5.1")
  expect tab.texts(css(".too-wide .spread")) == ["15.1 wide"]
  expect tab.is_visible("A slide of 0.0 s/day puts 2 of 3 in the band.")
}

test "an earlier round is drawn against the band that it had" {
  set_time_limit(120s)
  tab = open_new_watch()
  tab.click("Limits")
  tab.click("Vintage")
  tab.click("Save")
  adjust(tab)
  tab.click("Limits")
  tab.click("Everyday")
  tab.click("Save")
  band = tab.bounding_box(css(".earlier .band"))
  expect (rate_at(tab, band.x), rate_at(tab, band.x + band.width)) == (-10.0, 30.0)
}

// The advice and the chart after two rounds. In each, crown up is too hasty for the settling time.
fn results_with(crown_up: (Str, Str)?) -> (List<Text>, Int) {
  tab = open_new_watch()
  for round in 1..=2 {
    if round == 2 { adjust(tab) }
    set_settling_time(tab, 30)
    time_round(tab, ["{round}", "3", "4", "5"], after: 41s)
    if crown_up is some((rate, amplitude)) { time_position(tab, rate, amplitude) }
    set_settling_time(tab, 40)
  }

  words = tab.texts(css(".advice, .step, .chart .line"))
  moved = tab.texts(css(".divider")).map(line => "{line.cut_text("·").1 else ""}")
  (words + moved, tab.count(css(".track > *")))
}

test "whatever a short reading says, the advice and the chart are as if it weren't there" {
  set_time_limit(120s)
  numbers = each(("2", "270"), ("12", "270"), ("-900", "270"), ("2", "100"))
  expect results_with(numbers) == results_with(none)
}

test "next-day rates are drawn with a key, by each round's own switch" {
  set_time_limit(120s)
  tab = open_twice_checked_watch([-400, 120, 30, 40, 50])
  for marks in [".current .diamond:not(.pale)", ".earlier .diamond.pale"] {
    expect drawn_rates(tab, marks) == [-40.0, 12.0, 3.0, 4.0, 5.0]
  }

  expect tab.texts(css(".key span")) == ["Full-wind rate", "Next-day rate"]
  expect tab.texts(css(".spread")) == ["4.0 wide"; 2] and tab.count(css(".chart .beyond")) == 0
  expect tab.count(role(:img, "Dial down, next day: +12.0 s/day, 205°")) == 2

  // With no drift, neither mark hides the other.
  pair = tab.bounding_boxes(css(".current .dot[data-position=crown_up]"))
  expect pair[1].y - pair[0].y > pair[0].height / 2.0
  expect pair[1].width > pair[0].width * 1.1  // It's a square that stands on its corner.

  switch_check(tab)
  expect (tab.count(css(".current .dot")), tab.count(css(".pale"))) == (5, 10)
}

test "a sheet with next-day readings prints, and fits a phone" {
  set_time_limit(120s)
  tab = open_twice_checked_watch([-9999, 9999, 30, 40, 50])
  for (width, is_printing) in [(340, false), (700, true)] {
    tab.resize(width, 900)
    tab.set_printing(is_printing)
    expect tab.texts(css(".logbook .figures")).size == 20 and tab.texts(css(".drift")).size == 10
    expect tab.is_visible(css(".key")) and tab.is_visible(css(".diamond"))
    expect tab.has_text(css(".divider"), "Nudged slower on Feb 27, 2027, 9:00 AM")
    expect not tab.overflows_horizontally(css("html, .halves .panel, .strip button"))

    // The table's frame overhangs it, so in print, where panels have no padding, it overhangs
    // those.
    (table, panel) = (tab.bounding_box(css(".logbook table")), tab.bounding_box(css(".logbook")))
    expect panel.x <= table.x and table.x + table.width <= panel.x + panel.width
  }
}

test "a day later, an adjustment's line still gives its own date and time" {
  set_time_limit(120s)
  tab = open_new_watch()
  switch_check(tab)
  adjust(tab)
  time_round(tab, ["1", "2", "3", "4", "5"])
  leave_until(tab, 24h)
  time_next_day(tab, ["0"; 5])
  expect advice(tab)[1] == "It passes!" and tab.has_text(css(".logbook"), "Mar 2, 2027")
  expect tab.texts(css(".divider")) == ["Nudged slower on Mar 1, 2027, 9:00 AM"]
}

test "on a phone, each position's four numbers are set apart from the next position's" {
  set_time_limit(120s)
  tab = open_twice_checked_watch([-40, 120, 30, 40, 50])
  tab.resize(390, 900)
  numbers = tab.bounding_boxes(css(".position .figures > *"))
  expect numbers.size == 20
  for at in 1..20 {
    gap = numbers[at].y - (numbers[at - 1].y + numbers[at - 1].height)
    expect if at % 4 == 0 { gap > numbers[at].height } else { gap < numbers[at].height / 3.0 }
  }
}
