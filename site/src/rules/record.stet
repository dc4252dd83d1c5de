// What's saved of a week. It's only the moves, which are played again under the rules, so a save
// can't describe a week that couldn't have happened.
import json { Json }
import ./household { HouseNumber, Household }
import ./theory { Theory }
import ./voyage { Move, Voyage }

pub data Record {
  house: HouseNumber,
  has_cat: Bool = false,
  moves: List<Move> = [],
  guess: Theory? = none,
}

Record is Json

pub fn Record.replay(self) -> Voyage {
  var week = Voyage(Household(@house, has_cat: @has_cat))
  for move in @moves { _ = week.play(move) }
  week
}
