import ../rules/finds { Find }
import ../rules/fixtures { play_all, random_week, tidy_voyage }
import ../rules/geography { Day, Room }
import ../rules/household { HouseNumber, Household }
import ../rules/senses { can_sense }
import ../rules/voyage { Voyage }
import ../stories/catalog { Situation }
import ../stories/trifles

const words_of_people: List<Text> = [
  "sofa", "table", "fridge", "bed", "rug", "bathtub", "box", "boxes", "kitchen", "baby", "crib",
  "van", "taxi", "money", "ring", "key", "ticket", "letter", "face", "smile",
]

fn grand_names() -> List<Text> {
  Find.all.map(find => Text(find.grand))
    + Place.all.map(place => Text(place.grand))
    + Room.all.map(room => Text(room.grand))
    + Giant.all.map(giant => Text(giant.grand))
}

// With the grand names taken out, a capital in the middle of a sentence would be a second name for
// something, or a person's.
fn expect_robot_voice(line: Str) {
  var rest = line.replace("\n", " ").replace("Purging", "rite")
  for name in grand_names() { rest = rest.replace(name, "it") }
  var starts_sentence = true
  for word in rest.split(' ') {
    expect starts_sentence or word == word.lower_ascii() or word is "I" | "I."
    expect not words_of_people.has(word.replace(".", "").replace(",", "").lower_ascii())
    expect not word.has('$')
    starts_sentence = word.ends_with(".") or word.ends_with("!") or word.ends_with("?")
  }
}

test "all that a story gives the robot to say is in its own voice" {
  tale = each(Situation.all).story()
  var lines: List<Text> = [tale.bright.heroic, tale.middling.heroic, tale.bleak.heroic]
  for thread in tale.threads + trifles.all.map(trifle => trifle.thread(:monday)) {
    lines.append([thread.look, thread.if_owner_sees.heroic, thread.if_other_sees.heroic])
    lines.push(lore.scent(thread.nature, "$A"))
  }

  for scene in Day.all.flat_map(day => [tale.scene(day, 0), tale.scene(day, 10)]) {
    for sign in scene.signs {
      if can_sense(scene.place, scene.source_of(sign)) { lines.push(sign.text) }
    }
  }

  for line in lines {
    expect_robot_voice(with_giants(line, Cast { lead: :socks, partner: :boots }))
  }
}

test "so is the journal of any week" (number: HouseNumber, seed: u8) {
  week = random_week(number, seed)
  for entry in week.journal.entries { expect_robot_voice(narrate(entry, week.home.cast)) }
}

test "a day's journal" {
  var week = tidy_voyage(:quarrel)
  play_all(edit week, [:sail(:shoes), :handle(:keep, :wedding_ring), :sail(:dock)])
  play_all(edit week, [:handle(:push, :wedding_ring), :sail(:fridge), :dock])
  expect week.journal.entries.map(entry => narrate(entry, week.home.cast)) == [
    "I woke fully charged, and resolved to chart the world.",
    "Tremors from the Four Pillars. A scrape, a stamp, and something bursting.",
    "Something small has fallen in the Long Strait, and skittered into hiding.",
    "Both giants have worn paths here.",
    "I discovered the Sleeping Fleet. {lore.first_sight(:shoes)}",
    "No giant has worn a path here.",
    "A find! I name it the Empty Crown. {week.floor.items[0].thread.look}",
    "I took the Empty Crown into my hold, as the lawful spoils of discovery.",
    "I came again to the Home Light.",
    "With all my strength I drove the Empty Crown into the light, before the Home Light.",
    "I discovered the Humming Glacier. {lore.first_sight(:fridge)}",
    "No giant has worn a path here.",
    "Sounds from the Four Pillars. Two thunders at once, and neither will wait for the other.",
    "At dusk, the tread of Softpad stopped short at the Home Light, where I last saw the Empty "
      + "Crown. Both knees struck the floor. When the tread went on, it was much lighter.",
  ]
}

test "two falls in one room don't read as the same line twice" {
  week = Voyage(Household(2))
  falls = week.journal.entries.filter(entry => entry.note is :fall(_, _, _))
  expect falls.map(entry => narrate(entry, week.home.cast)) == [
    "Something small has fallen in the Sea of Repose, and skittered into hiding.",
    "Something else has fallen in the Sea of Repose, and skittered into hiding.",
  ]
}
