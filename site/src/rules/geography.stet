// The home, as the robot names it and as people do. Each grand name is written here and nowhere
// else, so one thing can't come to have two.

pub table Room | grand: Str {
  hall         | "the Long Strait"
  living_room  | "the Sea of Repose"
  kitchen      | "the Gulf of Crumbs"
  bedroom      | "the Snoring Sound"
  bathroom     | "the Bay of Mists"
  spare_room   | "the Forgotten Reach"
}

// `nook` says where a small thing would be out of sight, as in "behind the fridge".
pub table Place | room: Room   | grand: Str                | plain: Str          | nook: Str {
  dock          | :hall        | "the Home Light"          | "the charging dock" | "behind"
  shoes         | :hall        | "the Sleeping Fleet"      | "the spare shoes"   | "among"
  doormat       | :hall        | "the Black Cliff"         | "the doormat"       | "under"
  plant         | :living_room | "the Lone Tree"           | "the houseplant"    | "behind"
  sofa          | :living_room | "the Velvet Cavern"       | "the sofa"          | "under"
  rug           | :living_room | "the Woolen Steppe"       | "the rug"           | "under"
  dining_table  | :kitchen     | "the Four Pillars"        | "the kitchen table" | "under"
  fridge        | :kitchen     | "the Humming Glacier"     | "the fridge"        | "under"
  bed           | :bedroom     | "the Endless Night"       | "the bed"           | "under"
  laundry       | :bedroom     | "the Shifting Dunes"      | "the laundry pile"  | "under"
  bath          | :bathroom    | "the White Leviathan"     | "the bathtub"       | "behind"
  desk          | :spare_room  | "the Serpent Marsh"       | "the desk cables"   | "among"
  boxes         | :spare_room  | "the Cardboard Mountains" | "the boxes"         | "between"
}

pub table Day | title: Str  | ordinal: Str {
  monday      | "Monday"    | "First"
  tuesday     | "Tuesday"   | "Second"
  wednesday   | "Wednesday" | "Third"
  thursday    | "Thursday"  | "Fourth"
  friday      | "Friday"    | "Fifth"
  saturday    | "Saturday"  | "Sixth"
  sunday      | "Sunday"    | "Last"
}

pub fn Day.next(self) -> Day? {
  claim if result is some(next) { Int(next) == Int(self) + 1 } else { self == :sunday }

  Day.all.get(Int(self) + 1)
}

pub fn Day.is_before(self, other: Day) -> Bool { Int(self) < Int(other) }

// The boxes arrive on Wednesday in every story, so they give none of the stories away.
pub fn Place.stands_on(self, day: Day) -> Bool { self != :boxes or not day.is_before(:wednesday) }

pub const full_charge = 6

pub type Charge = Int where 0 <= it <= full_charge

// The charge that an expedition uses.
pub fn fare(from: Place, to: Place) -> Charge {
  if from.room == to.room { 1 } else { 2 }
}
