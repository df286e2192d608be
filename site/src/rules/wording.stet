// Puts limits, hours and a round's verdict into words.
import ./kinds { Kind }
import ./limits { Limits }
import ./positions { Position }
import ./round { Round }
import ./units { signed, unsigned }
import ./verdict { Slide, Verdict, judge }
import ./waiting { Wait }

pub const short_mark = "needs to settle longer"

// All that a watch's heading says of its limits, a phrase for each.
pub fn describe_limits(limits: Limits) -> List<Text> {
  phrases: List<Text> = [
    "{signed(limits.band.low)} to {signed(limits.band.high)} s/day",
    "at least {limits.min_amplitude}°",
    limits.positions.size.with_noun("position", "positions"),
    describe_settling(limits),
  ]
  phrases + describe_next_day(limits)
}

pub fn describe_settling(limits: Limits) -> Text { "{limits.settling_seconds} s to settle" }

pub fn describe_next_day(limits: Limits) -> List<Text> {
  if not limits.checks_next_day { return [] }
  [
    "next day at least {limits.min_next_day_amplitude}°",
    "drift up to {unsigned(limits.max_drift)} s/day",
  ]
}

// These are for a Kind's times, which are all whole hours.
pub fn hours(time: Duration) -> Text { (time / 1h).with_noun("hour", "hours") }

pub fn span_of_hours(kind: Kind) -> Text { "{kind.opens / 1h} to {hours(kind.closes)}" }

pub fn headline(round: Round) -> Text {
  match judge(round) {
    :unfinished => "{round.counted(:full_wind).size} of {round.positions(:full_wind).size} timed"
    :inspect(_) => "The regulator can’t fix this"
    :regulate(slide) if slide.best < 0 => "Slow it by {unsigned(slide.best)} s/day"
    :regulate(slide) => "Speed it up by {unsigned(slide.best)} s/day"
    :pass => "It passes!"
  }
}

pub fn reasons(round: Round) -> List<Text> {
  match judge(round) {
    :unfinished if round.readings.is_empty() => ["Each rate will land here as a colored dot."]
    :unfinished => [still_to_time(round, :full_wind)]
    :inspect(faults) => {
      var found = List<Text>()
      if faults.is_too_wide { found.push(why_too_wide(round)) }
      if faults.is_weak { found.push(why_weak(round, :full_wind)) }
      if faults.is_weak_next_day { found.push(why_weak(round, :next_day)) }
      if faults.has_drifted { found.push(why_drifted(round)) }
      found
    }
    :regulate(slide) => [leeway(slide)]
    :pass if round.limits.checks_next_day => [
      "In one complete round, every full-wind rate was in your band, none drifted too far by the "
        + "next day, and every amplitude was enough.",
    ]
    :pass => ["In one complete round, every rate was in your band and every amplitude was enough."]
  }
}

pub table summary(verdict: Verdict) -> Str {
  :unfinished  => "Unfinished"
  :inspect(_)  => "Inspect"
  :regulate(_) => "Regulate"
  :pass        => "Passed"
}

pub table tone(verdict: Verdict) -> Literal {
  :unfinished  => "neutral"
  :inspect(_)  => "danger"
  :regulate(_) => "warning"
  :pass        => "success"
}

pub table wait_title(wait: Wait) -> Str {
  :running_down(_) => "Running down"
  :due             => "Check due"
  :missed          => "Check missed"
}

pub table wait_tone(wait: Wait) -> Literal {
  :running_down(_) => "neutral"
  :due             => "primary"
  :missed          => "warning"
}

pub fn still_to_time(round: Round, kind: Kind) -> Text {
  when = if kind is :next_day { " for the next-day check" } else { "" }
  "Still to time{when}: {names(round.missing(kind))}."
}

fn names(positions: [Position]) -> Text {
  positions.map(position => position.label.lower_ascii()).join(", ")
}

fn why_too_wide(round: Round) -> Text {
  cluster = round.cluster() else panic("a round with no readings can't be too wide")
  band = round.limits.band
  "The cluster is {unsigned(cluster.width())} s/day wide, and your band is only "
    + "{unsigned(band.width())}. Wherever you slide it, a dot sticks out."
}

fn why_weak(round: Round, kind: Kind) -> Text {
  var weak = List<Text>()
  for position, reading in round.counted(kind) {
    if round.is_weak(kind, reading) {
      weak.push("{reading.amplitude}° {position.label.lower_ascii()}")
    }
  }

  subject = if kind is :next_day { "Next-day amplitude" } else { "Amplitude" }
  "{subject} is below your minimum of {round.min_amplitude(kind)}°: {weak.join(", ")}."
}

fn why_drifted(round: Round) -> Text {
  drifts = Position.all
    .filter(position => round.has_drifted(position))
    .filter_map(position => "{signed(try round.drift(position))} {position.label.lower_ascii()}")
  "Drift is beyond your limit of {unsigned(round.limits.max_drift)} s/day: {drifts.join(", ")}."
}

fn leeway(slide: Slide) -> Text {
  if slide.least == slide.most {
    return "The cluster only just fits, so there’s no room to spare."
  }

  (near, far, way) = if slide.best < 0 {
    (slide.most, slide.least, "slower")
  } else {
    (slide.least, slide.most, "faster")
  }

  "Anything from {unsigned(near)} to {unsigned(far)} s/day {way} brings every dot into the band."
}
