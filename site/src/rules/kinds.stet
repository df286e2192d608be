// The two kinds of reading, and the hours after a winding in which each is taken.
import json { Json }

pub table Kind | label: Str  | opens: Duration | closes: Duration {
  full_wind    | "Full-wind" | 0h              | 2h
  next_day     | "Next-day"  | 24h             | 28h
}

pub Kind is Json

// The hours again, as the claims know them.
pub spec fn is_in_hours(kind: Kind, wound_at: Moment?, micros: Int) -> Bool {
  start = wound_at else return false
  (run, hour) = (micros - start.micros(), 3_600_000_000)
  if kind is :full_wind { 0 <= run <= 2 * hour } else { 24 * hour <= run <= 28 * hour }
}

pub fn Kind.covers(self, since_winding: Duration) -> Bool { @opens <= since_winding <= @closes }
