// Things that any household might lose. They change nothing, but the robot can't know that.
import ../rules/finds { Find }
import ../rules/geography { Day }
import ../rules/story { Telling, Thread }

pub data Trifle { find: Find, look: Text, if_seen: Text, if_unseen: Text }

pub const all: List<Trifle> = [
  Trifle {
    find: :coin,
    look: "He lies on his cheek in the dust, and has lost everything below the neck.",
    if_seen: "It went into the jar, which now held nearly enough for a sandwich.",
    if_unseen: "The household bore the loss.",
  },
  Trifle {
    find: :button,
    look: "It has four eyes. I held its gaze for some time, and I was the first to look away.",
    if_seen: "It was put somewhere safe, to be sewn on. It never will be.",
    if_unseen: "A coat let in the wind all winter.",
  },
  Trifle {
    find: :pasta,
    look: "It was petrified in mid-flight. I can only hope that it was quick.",
    if_seen: "Nobody could remember ever having bought that shape.",
    if_unseen: "Nobody missed it.",
  },
  Trifle {
    find: :jigsaw_piece,
    look: "It is pure blue, with two heads and two mouths. Somewhere there is a hole in the day.",
    if_seen: "The puzzle had gone to the thrift store a week before.",
    if_unseen: "A picture of a lighthouse remains at 999 pieces.",
  },
  Trifle {
    find: :die,
    look: "I asked it the purpose of all my labors, and nudged it. It said five.",
    if_seen: "That settled an old accusation of cheating.",
    if_unseen: "The next board game was played with a sugar cube.",
  },
]

pub fn Trifle.thread(self, lost_on: Day) -> Thread {
  reaction = Telling {
    plain: @if_seen,
    heroic: "It stooped, and went on. History was not altered.",
  }

  Thread {
    find: @find,
    nature: :trifle,
    owner: :lead,
    lost_on,
    look: @look,
    if_owner_sees: reaction,
    if_other_sees: reaction,
    if_unseen: @if_unseen,
  }
}
