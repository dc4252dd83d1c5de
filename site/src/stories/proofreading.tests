// Helpers for the tests that read the stories' words.
import ../rules/geography { Day }
import ../rules/story { Scene, Story }

pub fn every_scene(tale: Story) -> List<Scene> {
  Day.all.flat_map(day => [tale.scene(day, 0), tale.scene(day, 10)])
}

pub fn words_in(line: Str) -> List<Text> {
  var bare = line.lower_ascii()
  for mark in [".", ",", "!", "?", ":"] { bare = bare.replace(mark, "") }
  bare.words().list().map(word => Text(word))
}

// The phrases that a line has, as whole words.
pub fn phrases_in(line: Str, phrases: [Text]) -> List<Text> {
  spaced = " {words_in(line).join(" ")} "
  phrases.filter(phrase => spaced.contains(" {phrase} "))
}

expect phrases_in("Ann took\nto it. Still!", ["took to", "till", "still"]) == ["took to", "still"]
