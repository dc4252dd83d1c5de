// The things that a household may be going through.
import ../rules/story { Story }
import ./baby
import ./moving
import ./quarrel

pub type Situation = move | quarrel | baby

pub fn Situation.story(self) -> Story {
  match self {
    :move => moving.tale
    :quarrel => quarrel.tale
    :baby => baby.tale
  }
}
