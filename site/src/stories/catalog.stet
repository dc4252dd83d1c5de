// The things that a household may be going through.
import ../rules/story { Story }
import ./moving

pub type Situation = move

pub fn Situation.story(self) -> Story {
  match self {
    :move => moving.tale
  }
}
