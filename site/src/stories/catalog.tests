import ../rules/geography { Day, Place }
import ../rules/senses { can_sense }
import ./proofreading { every_scene, phrases_in, words_in }
import ./trifles

test "a scene can be felt from the dock, repays a visit, and has one thing out of reach" {
  day = each(Day.all)
  scene = each(Situation.all).story().scene(day, each(0, 10))
  expect scene.place.stands_on(day)
  expect scene.signs.any(sign => can_sense(:dock, scene.source_of(sign)))
  expect scene.signs.count(sign => can_sense(scene.place, scene.source_of(sign))) == 3
  expect scene.signs.size == 4
}

test "Thursday, Saturday and the ending depend on how close the two have grown" {
  story = each(Situation.all).story()
  forks = Day.all.filter(day => story.scene(day, 0) != story.scene(day, 10))
  expect forks == [Day.thursday, Day.saturday]
  expect story.ending(0) == story.bleak
  expect story.ending(1) == story.middling and story.ending(5) == story.middling
  expect story.ending(6) == story.bright
}

test "every story has the same mix of finds, so the mix gives nothing away" {
  natures = each(Situation.all).story().threads.map(thread => Text(thread.nature.name))
  expect natures.sorted() == ["missed", "missed", "secret", "sharp", "ungiven", "ungiven"]
}

// These are on everyone's round. Any other place is off it in some household.
const common_ground: List<Place> = [:dock, :doormat, :dining_table, :bed]

table nouns_for(place: Place) -> Str {
  :dock         => "dock"
  :shoes        => "shoes"
  :doormat      => "doormat mat"
  :plant        => "houseplant plant"
  :sofa         => "sofa couch"
  :rug          => "rug carpet"
  :dining_table => "table"
  :fridge       => "fridge freezer"
  :bed          => "bed"
  :laundry      => "laundry"
  :bath         => "bathtub bath taps"
  :desk         => "desk cables"
  :boxes        => "boxes box"
}

// The places in a line that may be off someone's round.
fn byways_in(line: Str) -> List<Place> {
  named = Place.all.filter(place => not phrases_in(line, words_in(nouns_for(place))).is_empty())
  named.filter(place => not common_ground.has(place))
}

// The plain words that may be told of any day, whatever its scene is.
fn lines_for_any_day(tale: Story) -> List<Text> {
  threads = tale.threads + trifles.all.map(trifle => trifle.thread(:monday))
  threads.flat_map(it => [it.if_owner_sees.plain, it.if_other_sees.plain, it.if_unseen])
    + [tale.premise]
}

const phrases_of_habit: List<Text> = [
  "took to", "began to", "habit", "always", "usually", "daily", "nightly", "nights", "every day",
  "every night", "each day", "each night", "all week", "ever since", "from then on", "$a still",
  "$b still", "they still",
]

test "the plain story gives nobody a habit at a place that may be off their round" {
  var lines = List<Text>()
  for tale in Situation.all.map(situation => situation.story()) {
    scenes = every_scene(tale).filter(scene => not common_ground.has(scene.place))
    lines.append(scenes.map(scene => scene.plain))
    others = lines_for_any_day(tale) + [tale.bright.plain, tale.middling.plain, tale.bleak.plain]
    lines.append(others.filter(line => not byways_in(line).is_empty()))
  }

  expect lines.flat_map(line => phrases_in(line, phrases_of_habit)) == []
}

const phrases_of_everywhere: List<Text> = ["whole", "everywhere", "all over", "every room"]

// Otherwise they'd walk past a thing that lay in view there. An ending may, since the week is over.
test "during the week, the plain story takes people off the common ground only to the day's scene" {
  var strays = List<Text>()
  for tale in Situation.all.map(situation => situation.story()) {
    for scene in every_scene(tale) {
      is_elsewhere = byways_in(scene.plain).any(place => place != scene.place)
      is_everywhere = not phrases_in(scene.plain, phrases_of_everywhere).is_empty()
      if is_elsewhere or is_everywhere { strays.push(scene.plain) }
    }

    strays.append(lines_for_any_day(tale).filter(line => not byways_in(line).is_empty()))
  }

  expect strays == []
}

const phrases_of_ruin: List<Text> = [
  "apart", "dismantled", "in pieces", "empty", "bare", "sold", "rolled up", "threw out",
]

const verbs_of_removal: List<Text> = ["took", "carried", "dragged", "moved", "loaded", "removed"]

// Each place has one picture for the whole week, and things stay hidden there.
test "during the week, the plain story leaves every place standing" {
  nouns = Place.all.flat_map(place => words_in(nouns_for(place)))
  removals = verbs_of_removal.flat_map(verb => nouns.map(noun => "{verb} the {noun}"))
  var lines = List<Text>()
  for tale in Situation.all.map(situation => situation.story()) {
    lines.append(every_scene(tale).map(scene => scene.plain))
    lines.append(lines_for_any_day(tale).filter(line => not phrases_in(line, nouns).is_empty()))
  }

  expect lines.flat_map(line => phrases_in(line, phrases_of_ruin + removals)) == []
}
