// Pretend watches, and what a timing machine would show for them. They go through the same steps
// and get the same verdicts as real ones.
import json { Json }
import ./limits { Limits, everyday }
import ./positions { Position }
import ./round { Adjustment }
import ./units { Amplitude, Rate, Tenths }

pub const practice_limits = Limits { ..everyday, settling_seconds: 3 }

pub table Lesson | title: Str      | story: Str                            | error: Tenths {
  hasty          | "Hasty Harriet" | "Healthy, but early for everything."  | 240
  wobbly         | "Wobbly Walter" | "Changes pace whenever he turns."     | 170
  sleepy         | "Sleepy Sam"    | "A little late, and short of breath." | -90
}

pub Lesson is Json

// What she finds on looking inside for the first time.
table finding(lesson: Lesson) -> Str {
  :hasty  => "Found nothing wrong"
  :wobbly => "Centered a lopsided hairspring"
  :sleepy => "Oiled the dry pallet stones"
}

// How many notches the regulator is from the middle, toward the plus.
pub type Lever = Int where -15 <= it <= 15

// A notch is worth a little more in some positions than in others, as on a real watch.
data Habit { error: Tenths, wobble: Tenths, per_notch: Tenths, amplitude: Int }

table habit(position: Position) -> Habit {
  :dial_up     => Habit { error: 32, wobble: 0, per_notch: 20, amplitude: 288 }
  :dial_down   => Habit { error: 18, wobble: 10, per_notch: 20, amplitude: 284 }
  :crown_down  => Habit { error: -24, wobble: -60, per_notch: 19, amplitude: 257 }
  :crown_left  => Habit { error: -6, wobble: 50, per_notch: 21, amplitude: 261 }
  :crown_up    => Habit { error: -37, wobble: -150, per_notch: 20, amplitude: 252 }
  :crown_right => Habit { error: -12, wobble: -90, per_notch: 19, amplitude: 255 }
}

pub data Practice is Json { lesson: Lesson, lever: Lever = 0, is_mended: Bool = false }

pub data Display { rate: Rate, amplitude: Amplitude }

// The numbers swing about after the watch is turned, and come to rest as the countdown ends.
pub fn Practice.display(self, position: Position, time_left: Duration = 0s) -> Display {
  usual = habit(position)
  wobble = if @lesson is :wobbly and not @is_mended { usual.wobble } else { 0 }
  drag = if @lesson is :sleepy and not @is_mended { 58 } else { 0 }
  unrest = time_left.ms().ceil_div(1000).clamp(0, 3)
  swing = if unrest % 2 == 0 { 47 } else { -47 }
  Display {
    rate: @lesson.error + usual.error + wobble + @lever * usual.per_notch + unrest * swing,
    amplitude: usual.amplitude - drag - unrest * 11,
  }
}

// Moves the lever and may mend the movement. Returns the record of that, or none if she did
// neither.
pub fn Practice.work_on(edit self, lever: Lever, looks_inside: Bool, now: Moment) -> Adjustment? {
  // The watch never changes without an adjustment to record.
  claim if result is none { self == old self }

  notches = lever - @lever
  if notches == 0 and not looks_inside { return none }

  var notes = List<Text>()
  if looks_inside {
    notes.push(if @is_mended { "Found nothing more" } else { finding(@lesson) })
    @is_mended = true
  }

  if notches != 0 {
    notes.push(describe_move(notches))
    @lever = lever
  }

  Adjustment {
    work: if looks_inside { :inspected } else if notches < 0 { :slowed } else { :quickened },
    note: notes.join(", "),
    made_at: now,
  }
}

pub fn describe_move(notches: Int) -> Text {
  way = if notches < 0 { " toward −" } else if notches > 0 { " toward +" } else { "" }
  notches.abs().with_noun("notch", "notches") + way
}
