// The ways in which a watch can lie, in the order that they're timed. Each hanging position is a
// quarter turn clockwise from the one before it.
import json { Json }

pub table Position | label: Str    | initials: Str {
  dial_up          | "Dial up"     | "DU"
  dial_down        | "Dial down"   | "DD"
  crown_down       | "Crown down"  | "CD"
  crown_left       | "Crown left"  | "CL"
  crown_up         | "Crown up"    | "CU"
  crown_right      | "Crown right" | "CR"
}

pub Position is Json
