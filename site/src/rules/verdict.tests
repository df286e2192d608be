import ./samples { round_of }

test "a round with a position missing is unfinished, however good it looks" {
  expect judge(round_of([])) == :unfinished
  expect judge(round_of([0, 0, 0, 0])) == :unfinished
  expect judge(round_of([300, 300, 300, 300])) == :unfinished
}

test "readings on the very edge of the limits pass" {
  expect judge(round_of([-50, 100, 0, 0, 0], last_amplitude: 220)) == :pass
}

test "a fast watch is slowed and a slow one is quickened" {
  fast = round_of([240, 220, 160, 180, 200])
  expect judge(fast) == :regulate(Slide { least: -210, best: -175, most: -140 })
  slow = round_of([-51, 0, 0, 0, 0])
  expect judge(slow) == :regulate(Slide { least: 1, best: 50, most: 100 })
}

test "a cluster exactly as wide as the band has one slide, which its average would miss" {
  expect judge(round_of([200, 200, 200, 200, 350]))
    == :regulate(Slide { least: -250, best: -250, most: -250 })
}

test "faults are reported without waiting for the rest of the round" {
  expect judge(round_of([200, 351])) == :inspect(Faults { is_too_wide: true, is_weak: false })
  expect judge(round_of([0], last_amplitude: 219))
    == :inspect(Faults { is_too_wide: false, is_weak: true })
  expect judge(round_of([-9999, 9999], last_amplitude: 1))
    == :inspect(Faults { is_too_wide: true, is_weak: true })
}

test "a reading counts even if its position isn't asked for any more" {
  expect judge(round_of([0, 0, 0, 0, 0, 101])) is :regulate(_)
}
