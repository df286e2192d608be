import ./job { Job, Rest }
import ./verdict { Faults, Verdict, judge }

const start = Moment.epoch()

fn verdict_on(practice: Practice) -> Verdict {
  var job = Job(practice_limits)
  job.wind(start)
  for position in practice_limits.positions {
    shown = practice.display(position)
    job.lay(position, start)
    job.record(Rest { position, since: start }, shown.rate, shown.amplitude, start + 3s)
  }

  judge(job.round)
}

test "each practice watch teaches a different verdict" {
  expect verdict_on(Practice { lesson: :hasty }) is :regulate(_)
  expect verdict_on(Practice { lesson: :wobbly })
    == :inspect(Faults { is_too_wide: true, is_weak: false })
  expect verdict_on(Practice { lesson: :sleepy })
    == :inspect(Faults { is_too_wide: false, is_weak: true })
}

test "no setting of the lever cures a faulty one" {
  practice = Practice { lesson: each(Lesson.wobbly, Lesson.sleepy), lever: each(-15..=15) }
  expect verdict_on(practice) is :inspect(_)
}

test "mending a watch and following the advice, at two seconds a notch, makes it pass" {
  var practice = Practice { lesson: each(Lesson.hasty, Lesson.wobbly, Lesson.sleepy) }
  expect practice.work_on(0, true, start)?.work == :inspected
  :regulate(slide) = verdict_on(practice) else panic("it should still need a nudge")
  expect practice.work_on(slide.best / 20, false, start) is not none
  expect verdict_on(practice) == :pass
}

test "a nudge is measured from where the lever was" {
  var practice = Practice { lesson: :hasty, lever: -9 }
  expect practice.work_on(-8, false, start)
    == Adjustment { work: :quickened, note: "1 notch toward +", made_at: start }
}

test "leaving a watch alone is no adjustment, and it's mended only once" {
  var practice = Practice { lesson: :sleepy, lever: 4 }
  expect practice.work_on(4, false, start) is none
  expect practice.work_on(4, true, start)?.note == "Oiled the dry pallet stones"
  expect practice.work_on(4, true, start)?.note == "Found nothing more"
  expect practice.work_on(2, false, start)?.work == :slowed
}
