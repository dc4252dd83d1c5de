// What the robot has to say of each morning, each place and each kind of find, in any story.
import ../rules/finds { Nature }
import ../rules/geography { Day, Place }

pub table waking_words(day: Day) -> Str {
  :monday    => "I woke fully charged, and resolved to chart the world."
  :tuesday   => "A fair morning, with light dust from the west."
  :wednesday => "I dreamed that I had legs. It was horrible."
  :thursday  => "There is a hair around my axle. I shall not speak of it again."
  :friday    => "This is the day of the Purging, when all that I have eaten is taken from me."
  :saturday  => "I begin to suspect that the giants go on above the ankle."
  :sunday    => "The dust lies strangely. Whatever is to be done must be done today."
}

pub table first_sight(place: Place) -> Str {
  :dock         => "It is the one place that has always taken me back."
  :shoes        => "Great hulks lie at anchor, trailing ropes that have strangled better sailors than I."
  :doormat      => "My instruments report a bottomless drop. The giants stand on it. I cannot explain this."
  :plant        => "It grows from a red fortress, and sheds dead sails as long as I am."
  :sofa         => "The roof scrapes my back. Herds of gray fluff graze here, and flee before my wind."
  :rug          => "I took the escarpment at the third attempt. The natives of the fringe are hostile."
  :dining_table => "They rise beyond all knowing, and hold up the place that crumbs come from."
  :fridge       => "It is sheer and white, and feeds from the wall, as I do. We understand each other."
  :bed          => "The dust lies deeper here than anywhere, and has been asleep since the world began."
  :laundry      => "They slide and slump as I watch. A careless sailor could be buried here."
  :bath         => "It stands asleep on four clawed feet. Now and then its bowels gurgle."
  :desk         => "They lie knotted in the gloom, each with its fangs in the wall. I went gently."
  :boxes        => "They are brown, and perfectly square. My old charts are lies."
}

// The player learns from these lines who ought to see a find.
pub fn scent(nature: Nature, owner: Str) -> Text {
  match nature {
    :missed => "It smells of {owner}, whose fingers have been combing the dust in search of it."
    :ungiven =>
      "It smells of {owner}, and of shyness: a tribute, I think, meant for the other giant."
    :secret => "It smells of {owner}, and of fear. I doubt that the other giant is meant to know."
    :sharp => "It has scored my bumper. No foot should ever meet it."
    :trifle => "It smells only of dust."
  }
}
