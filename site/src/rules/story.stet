// The shape of a story. The stories themselves are in ../stories.
//
// Their texts have blanks. `$A` is the lead, whom the story turns on, and `$B` is the partner. `$X`
// is a detail such as the name of a town, which only the plain retelling can fill in.
import ./finds { Find, Nature }
import ./geography { Day, Place }
import ./senses { Sense, Source }

pub type Role = lead | partner

pub table Role.other(self) -> Role {
  :lead    => :partner
  :partner => :lead
}

// Who's in a scene. Both people are there if it's `together` or `at_odds`.
pub type Company = alone(Role) | together | at_odds

pub fn Company.has(self, role: Role) -> Bool { self != :alone(role.other()) }

// One thing that a scene gives off, whether or not the robot could ever sense it.
pub data Sign { sense: Sense, height_cm: Int, text: Text }

pub fn felt(text: Str) -> Sign { Sign { sense: :tremor, height_cm: 0, text } }

pub fn heard(text: Str) -> Sign { Sign { sense: :hearing, height_cm: 150, text } }

pub fn smelled(text: Str) -> Sign { Sign { sense: :smell, height_cm: 0, text } }

pub fn seen(height_cm: Int, text: Str) -> Sign { Sign { sense: :sight, height_cm, text } }

pub data Scene { place: Place, company: Company, plain: Text, signs: List<Sign> }

pub fn Scene.source_of(self, sign: Sign) -> Source {
  Source { sense: sign.sense, place: @place, height_cm: sign.height_cm }
}

// A day goes one way whatever happens, or it depends on how close the two people have grown.
pub type Chapter = fixed(Scene) | fork(warmth_needed: Int, warm: Scene, cold: Scene)

// One event, as people would tell it and as the robot does.
pub data Telling { plain: Text, heroic: Text }

// A find's part in a story. `look` is what the robot makes of it.
pub data Thread {
  find: Find,
  nature: Nature,
  owner: Role,
  lost_on: Day,
  look: Text,
  if_owner_sees: Telling,
  if_other_sees: Telling,
  if_unseen: Text,
}

pub fn Thread.reaction_of(self, finder: Role) -> Telling {
  if finder == @owner { @if_owner_sees } else { @if_other_sees }
}

pub fn Thread.warmth_from(self, finder: Role) -> Int {
  if finder == @owner { @nature.for_owner } else { @nature.for_other }
}

pub data Ending { title: Text, plain: Text, heroic: Text }

pub data Story {
  premise: Text,
  details: List<Text>,
  week: [Chapter; 7],
  threads: List<Thread>,
  bright: Ending,
  middling: Ending,
  bleak: Ending,
}

pub fn Story.scene(self, day: Day, warmth: Int) -> Scene {
  match @week[Int(day)] {
    :fixed(scene) => scene
    :fork(warmth_needed, warm, cold) => if warmth >= warmth_needed { warm } else { cold }
  }
}

pub fn Story.ending(self, warmth: Int) -> Ending {
  if warmth >= 6 { @bright } else if warmth >= 1 { @middling } else { @bleak }
}
