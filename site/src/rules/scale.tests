import ./samples { round_of }
import ./units { Rate }

test "an empty round's scale shows the band" {
  scale = Scale.around([round_of([])])
  expect scale.ticks() == [-100, -50, 0, 50, 100, 150]
  expect [-999, -50, 100, 999].map(rate => scale.percent(rate)) == [0.0, 20.0, 80.0, 100.0]
}

test "any rates are on the scale, among a handful of ticks" (earlier: Rate, later: Rate) {
  scale = Scale.around([round_of([earlier]), round_of([later])])
  for rate in [earlier, later, -50, 100] { expect 9.0 < scale.percent(rate) < 91.0 }
  expect 2 <= scale.ticks().size <= 8
}
