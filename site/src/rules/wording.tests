import ./samples { checked_round, round_of }

test "each verdict has its own word and color" {
  verdicts = [
    judge(round_of([0])),
    judge(round_of([200, -200])),
    judge(round_of([200; 5])),
    judge(round_of([0; 5])),
  ]
  expect verdicts.map(verdict => "{summary(verdict)}, {tone(verdict)}")
    == ["Unfinished, neutral", "Inspect, danger", "Regulate, warning", "Passed, success"]
}

test "a cluster as wide as the band is given no range to aim for" {
  round = round_of([200, 200, 200, 200, 350])
  expect headline(round) == "Slow it by 25.0 s/day"
  expect reasons(round) == ["The cluster only just fits, so there’s no room to spare."]
}

test "each next-day fault is named with its position and its number" {
  expect reasons(checked_round([10; 5], [-91, 110, 111], last_amplitude: 189)) == [
    "Next-day amplitude is below your minimum of 190°: 189° crown down.",
    "Drift is beyond your limit of 10.0 s/day: −10.1 dial up, +10.1 crown down.",
  ]
}
