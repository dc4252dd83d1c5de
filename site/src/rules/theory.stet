// The player's guess at what was going on.
import json { Json }
import ../stories/catalog { Situation }
import ./giants { Giant }
import ./household { Household }

pub data Theory { situation: Situation, lead: Giant }
Theory is Json

pub type Verdict = right | wrong_giant | wrong

pub fn Theory.verdict(self, home: Household) -> Verdict {
  if @situation != home.situation { return :wrong }
  if @lead == home.cast.lead { :right } else { :wrong_giant }
}
