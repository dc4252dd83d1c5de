// These hashes pin 256 weeks without a cat, so that a change to any of them has to be deliberate.
import codec
import sha256
import ./rules/geography { Day }
import ./rules/players { sample_weeks }
import ./rules/story { Role }
import ./rules/voyage { Voyage }
import ./words/narration { narrate }
import ./words/retelling { ending, fate, opening, passages }

// A save is only a house number and its moves, so a scene that moved, or had other people in it,
// would change weeks that have already been played.
test "the same house and moves give the finds and the ending that they always have" {
  set_time_limit(120s)
  outcomes = sample_weeks(128).map(outcome)
  expect codec.hex(sha256.sha256(outcomes.join("\n")))
    == "7bde70dac6d80680b0e7872c42581168b484d38fe868f4bd2542730654decea4"
}

fn outcome(week: Voyage) -> Text {
  scenes = Day.all.map(day => {
    played = week.scene_on(day)
    present = Role.all.filter(role => played.company.has(role)).map(role => Text(role.name))
    "{played.place.name} {present.join("+")}"
  })

  finds = week.floor.items.filter_map(item => {
    :found(discovery) = item.spot else return none
    "{item.thread.find.name} {discovery.finder.name} {discovery.place.name} {discovery.day.name}"
  })

  "{scenes.join(", ")}; {finds.join(", ")}; {ending(week).title}"
}

test "the same house and moves are told in the words that they always have been" {
  set_time_limit(120s)
  tellings = sample_weeks(128).map(every_word)
  expect codec.hex(sha256.sha256(tellings.join("\n")))
    == "e1d76826e2001703a9c16f06f1c74899175675690a8e8969c0d416bffd73c6db"
}

fn every_word(week: Voyage) -> Text {
  told = [opening(week.home)] + Day.all.flat_map(day => passages(week, day))
  lines = week.journal.entries.map(entry => narrate(entry, week.home.cast))
    + told.map(passage => "{passage.heroic} | {passage.plain} | {passage.warmth}")
    + week.floor.items.map(item => fate(week, item))
    + [ending(week).heroic, ending(week).plain]
  lines.join("\n")
}
