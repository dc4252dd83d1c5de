// Small jobs in putting a sentence together.

// The text has to begin with an ASCII letter, as all of ours do.
pub fn capitalized(text: Str) -> Text { text.first_bytes(1).upper_ascii() + text[1..] }

pub fn listed(names: [Text]) -> Text {
  if names.size < 2 { return names.join("") }
  "{names[..names.size - 1].join(", ")} and {names[names.size - 1]}"
}

// Fills in a story's blanks for the two people, and joins its lines.
pub fn with_names(text: Str, lead: Str, partner: Str) -> Text {
  text.replace("\n", " ").replace("$A", lead).replace("$B", partner)
}

expect capitalized("the Black Cliff") == "The Black Cliff"
expect listed(["a"]) == "a"
expect listed(["a", "b", "c"]) == "a, b and c"
expect with_names("$B met\n$A.", "Ann", "Ben") == "Ben met Ann."
