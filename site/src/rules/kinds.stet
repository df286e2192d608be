// The two kinds of reading, and the hours after a winding in which each is taken.
import json { Json }

pub table Kind | label: Str  | from_hour: Int | to_hour: Int {
  full_wind    | "Full-wind" | 0              | 2
  next_day     | "Next-day"  | 24             | 28
}

pub Kind is Json
