// The ways in which a watch can lie, in the order that they're timed. Each hanging position is a
// quarter turn clockwise from the one before it.
import json { Json }

pub table Position | label: Str {
  dial_up          | "Dial up"
  dial_down        | "Dial down"
  crown_down       | "Crown down"
  crown_left       | "Crown left"
  crown_up         | "Crown up"
  crown_right      | "Crown right"
}

pub Position is Json
