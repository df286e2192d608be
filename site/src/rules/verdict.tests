import ./samples { checked_round, round_of }
import ./units { Rate }

test "a round with a position missing is unfinished, however good it looks" {
  expect judge(round_of([])) == :unfinished
  expect judge(round_of([0, 0, 0, 0])) == :unfinished
  expect judge(round_of([300, 300, 300, 300])) == :unfinished
}

test "readings on the very edge of the limits pass" {
  expect judge(round_of([-50, 100, 0, 0, 0], last_amplitude: 220)) == :pass
}

test "a fast watch is slowed and a slow one is quickened" {
  fast = round_of([240, 220, 160, 180, 200])
  expect judge(fast) == :regulate(Slide { least: -210, best: -175, most: -140 })
  slow = round_of([-51, 0, 0, 0, 0])
  expect judge(slow) == :regulate(Slide { least: 1, best: 50, most: 100 })
}

test "a cluster exactly as wide as the band has one slide, which its average would miss" {
  expect judge(round_of([200, 200, 200, 200, 350]))
    == :regulate(Slide { least: -250, best: -250, most: -250 })
}

test "faults are reported without waiting for the rest of the round" {
  expect judge(round_of([200, 351])) == :inspect(Faults { is_too_wide: true, is_weak: false })
  expect judge(round_of([0], last_amplitude: 219))
    == :inspect(Faults { is_too_wide: false, is_weak: true })
  expect judge(round_of([-9999, 9999], last_amplitude: 1))
    == :inspect(Faults { is_too_wide: true, is_weak: true })
}

test "a reading counts even if its position isn't asked for any more" {
  expect judge(round_of([0, 0, 0, 0, 0, 101])) is :regulate(_)
}

test "with the check on, a pass waits for the next day, whose rates needn't be in the band" {
  expect judge(checked_round([10; 5], [])) == :unfinished
  expect judge(checked_round([10; 5], [10; 4])) == :unfinished
  expect judge(checked_round([10; 5], [-90, 110, 10, 10, 10], last_amplitude: 190)) == :pass
  expect judge(checked_round([210; 5], [250])) == judge(round_of([210; 5]))
}

test "a next-day fault is reported at once, whatever the full-wind readings say" {
  rate: Rate = each(10, 210)
  drifted = checked_round([rate; 5], [rate + each(-101, 101)])
  expect judge(drifted) == :inspect(Faults { has_drifted: true })
  expect judge(checked_round([], [rate], last_amplitude: 189))
    == :inspect(Faults { is_weak_next_day: true })
  expect judge(checked_round([0, 200], [101], last_amplitude: 189))
    == :inspect(Faults { is_too_wide: true, is_weak_next_day: true, has_drifted: true })
}

test "a next-day reading isn't judged with the check off, or while it's short" {
  var round = checked_round([10; 5], [900], last_amplitude: 1)
  round.limits.checks_next_day = false
  expect judge(round) == :pass and round.drift(:dial_up) is none
  round.limits.checks_next_day = true
  round.limits.settling_seconds = 31
  expect judge(round) == :unfinished and round.drift(:dial_up) is none
}

test "a dropped position is checked the next day only if it already has been" {
  expect judge(checked_round([10; 6], [10; 5])) == :pass
  expect judge(checked_round([10; 6], [10; 6], last_amplitude: 189)) is :inspect(_)
}
