// What a robot on the floor can and can't sense.
import ./geography { Place }

pub const eye_level_cm = 10

pub type Sense = sight | touch | smell | hearing | tremor

// Where something happens, and the sense that it reaches.
pub data Source { sense: Sense, place: Place, height_cm: Int = 0 }

pub fn can_sense(robot_at: Place, source: Source) -> Bool {
  // Nothing above the robot reaches it, except as a sound.
  claim if result and source.height_cm > 10 { source.sense == :hearing }

  // Nothing reaches it from another room, except through the floor.
  claim if result and source.place.room != robot_at.room {
    source.sense == :tremor and source.height_cm == 0
  }

  // It sees, touches and smells only the place where it stands.
  claim if result and source.place != robot_at { source.sense is :hearing | :tremor }

  // It misses nothing that's on the floor in front of it.
  claim if source.place == robot_at and source.height_cm == 0 { result }

  match source.sense {
    :sight | :touch | :smell => source.place == robot_at and source.height_cm <= eye_level_cm
    :hearing => source.place.room == robot_at.room
    :tremor => source.height_cm == 0
  }
}
