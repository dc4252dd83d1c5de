// The things that a household may be going through.
import json { Json }
import ../rules/story { Story }
import ./baby
import ./moving
import ./quarrel

// `lead_did` finishes the question "Which giant …?"
pub table Situation | label: Str   | lead_did: Str {
  move              | "a move"     | "wanted to go"
  quarrel           | "a quarrel"  | "was in the wrong"
  baby              | "a new baby" | "was expecting"
}

Situation is Json

pub fn Situation.story(self) -> Story {
  match self {
    :move => moving.tale
    :quarrel => quarrel.tale
    :baby => baby.tale
  }
}
