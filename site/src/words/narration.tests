import ../rules/finds { Nature }
import ../rules/fixtures { idle_until, play_all, random_week, tidy_voyage }
import ../rules/geography { Day, Room }
import ../rules/household { HouseNumber, Household }
import ../rules/journal { Note }
import ../rules/senses { Sense, Source, can_sense }
import ../rules/story { Sign, felt }
import ../rules/voyage { Voyage }
import ../stories/catalog { Situation }
import ../stories/proofreading { every_scene, phrases_in, words_in }
import ../stories/trifles
import ./retelling

const words_of_people: List<Text> = [
  "sofa", "table", "fridge", "bed", "rug", "bathtub", "box", "boxes", "kitchen", "baby", "crib",
  "van", "taxi", "money", "ring", "key", "ticket", "letter", "face", "smile", "cat",
]

const cast = Cast { lead: :socks, partner: :boots }

fn grand_names() -> List<Text> {
  Find.all.map(find => Text(find.grand))
    + Place.all.map(place => Text(place.grand))
    + Room.all.map(room => Text(room.grand))
    + Giant.all.map(giant => Text(giant.grand))
    + [Text(cat.grand)]
}

// With the grand names taken out, a capital in the middle of a sentence would be a second name for
// something, or a person's.
fn expect_robot_voice(line: Str) {
  var rest = line.replace("\n", " ").replace("Purging", "rite")
  for name in grand_names() { rest = rest.replace(name, "it") }
  var starts_sentence = true
  for word in rest.split(' ') {
    expect starts_sentence or word == word.lower_ascii() or word is "I" | "I."
    expect not words_of_people.has(word.replace(".", "").replace(",", "").lower_ascii())
    expect not word.has('$')
    starts_sentence = word.ends_with(".") or word.ends_with("!") or word.ends_with("?")
  }
}

test "all that a story gives the robot to say is in its own voice" {
  tale = each(Situation.all).story()
  var lines: List<Text> = [tale.bright.heroic, tale.middling.heroic, tale.bleak.heroic]
  for thread in tale.threads + trifles.all.map(trifle => trifle.thread(:monday)) {
    lines.append([thread.look, thread.if_owner_sees.heroic, thread.if_other_sees.heroic])
    lines.push(lore.scent(thread.nature, "$A"))
  }

  for scene in every_scene(tale) {
    for sign in scene.signs {
      if can_sense(scene.place, scene.source_of(sign)) { lines.push(sign.text) }
    }
  }

  for line in lines {
    expect_robot_voice(with_giants(line, cast))

    // A story can't know which finds the robot has met, or which giants live here.
    expect not Find.all.any(find => line.contains(find.grand))
    expect not Giant.all.any(giant => line.contains(giant.grand))
  }
}

test "the journal of any week is in the robot's own voice" (
  number: HouseNumber,
  seed: u8,
  has_cat: Bool,
) {
  week = random_week(number, seed, has_cat: has_cat)
  for entry in week.journal.entries { expect_robot_voice(narrate(entry, week.home.cast)) }
}

test "the robot's side of any retelling is in its own voice, and quotes the journal" (
  number: HouseNumber,
  seed: u8,
  has_cat: Bool,
) {
  week = random_week(number, seed, has_cat: has_cat)
  expect_robot_voice(retelling.opening(week.home).heroic)
  expect_robot_voice(retelling.ending(week).heroic)
  for day in Day.all {
    var signs = List<Text>(), events = List<Text>(), evening = List<Text>()
    for entry in week.journal.entries.filter(entry => entry.day == day) {
      line = narrate(entry, week.home.cast)
      match entry.note {
        :sign(_) => signs.push(line)
        :did(_, _) | :boarded => events.push(line)
        :robbed(_) | :scuffle | :emptied(_, _) | :halt(_, _, _, _) => evening.push(line)
        else => {}
      }
    }

    // It has nothing to say of a theft in another room.
    if week.thefts.any(theft => theft.day == day and theft.from.room != :hall) { events.push("") }
    events.append(evening)
    events.insert(if day == :sunday { events.size } else { 0 }, signs.join(" "))
    expect retelling.passages(week, day).map(passage => passage.heroic) == events
  }
}

const words_of_nearness: List<Text> = [
  "warm", "hot", "wet", "dry", "salt", "smell", "smells", "reeks", "see", "saw", "watch", "bright",
  "red", "yellow", "green", "blue", "brown", "gray", "white", "black",
]

const words_of_sound: List<Text> = [
  "called", "calls", "said", "says", "hear", "heard", "sound", "sounds", "sounded", "voice", "sang",
  "sings", "sigh", "sniff", "thunder", "thunders", "murmuring", "music",
]

const words_of_height: List<Text> = [
  "height", "top", "summit", "crater", "craters", "head", "hand", "hands", "arm", "arms", "eyes",
]

fn words_beyond(sense: Sense) -> List<Text> {
  match sense {
    :tremor => words_of_nearness + words_of_sound + words_of_height
    :hearing => words_of_nearness
    :sight | :touch | :smell => words_of_height
  }
}

test "no sentence of a story has a word for what its sense can't reach" {
  var signs = List<Sign>()
  for tale in Situation.all.map(situation => situation.story()) {
    for scene in every_scene(tale) {
      signs.append(scene.signs.filter(sign => can_sense(scene.place, scene.source_of(sign))))
    }

    // The robot is at its dock when anything is found.
    for thread in tale.threads + trifles.all.map(trifle => trifle.thread(:monday)) {
      signs.append([felt(thread.if_owner_sees.heroic), felt(thread.if_other_sees.heroic)])
    }
  }

  var overreaching = List<Text>()
  for sign in signs {
    overreaching.append(words_in(sign.text).filter(word => words_beyond(sign.sense).has(word)))
  }

  expect overreaching == []
}

test "a day's journal tells each landing, find, deed and discovery in its turn" {
  var week = tidy_voyage(:quarrel)
  play_all(edit week, [:sail(:shoes), :handle(:keep, :wedding_ring), :sail(:dock)])
  play_all(edit week, [:handle(:push, :wedding_ring), :sail(:fridge), :dock])
  expect week.journal.entries.map(entry => narrate(entry, week.home.cast)) == [
    "I woke fully charged, and resolved to chart the world.",
    "Tremors from the Four Pillars. A scrape, a stamp, and something bursting.",
    "Something small has fallen in the Long Strait, and skittered into hiding.",
    "Both giants have worn paths here.",
    "I discovered the Sleeping Fleet. {lore.first_sight(:shoes)}",
    "No giant has worn a path here.",
    "A find! I name it the Empty Crown. {week.floor.items[0].thread.look}",
    "I took the Empty Crown into my hold, as the lawful spoils of discovery.",
    "I came again to the Home Light.",
    "With all my strength I drove the Empty Crown into the light, before the Home Light.",
    "I discovered the Humming Glacier. {lore.first_sight(:fridge)}",
    "No giant has worn a path here.",
    "Sounds from the Four Pillars. Two thunders at once, and neither will wait for the other.",
    "At dusk, the tread of Softpad stopped short at the Home Light, where I last saw the Empty "
      + "Crown. Both knees struck the floor. When the tread went on, it was much lighter.",
  ]
}

test "from its dock, the robot can't tell how warm the floor is in another room" {
  var week = tidy_voyage(:quarrel)
  idle_until(edit week, :wednesday)
  play_all(edit week, [:sail(:shoes), :handle(:keep, :apology), :sail(:plant)])
  play_all(edit week, [:handle(:push, :apology), :dock])
  told = todays_words(week)
  expect told.contains("stopped short at the Lone Tree") and not told.contains("warm")
}

test "the robot doesn't hear a fridge that's switched off" {
  var week = tidy_voyage(:move)
  idle_until(edit week, :thursday)
  play_all(edit week, [:sail(:fridge)])
  told = todays_words(week)
  expect told.contains("has stopped") and not told.contains("sings")
}

test "the robot doesn't rule out a giant whose tread it will feel at dusk" {
  var week = tidy_voyage(:move)
  idle_until(edit week, :saturday)
  play_all(edit week, [:sail(:shoes), :handle(:keep, :house_key), :sail(:rug)])
  play_all(edit week, [:handle(:push, :house_key), :dock])
  told = todays_words(week)
  expect told.contains("that tread ran to the other") and not told.contains("only one tread")
}

// A place is described in the same words in any story, on whichever day it's first visited.
test "no place is described by something that a scene has put an end to" {
  (news, gone) = ("has stopped", "hum hums sings note drone drones")
  scenes = Situation.all.flat_map(situation => every_scene(situation.story()))
  changed =
    scenes.filter(scene => scene.signs.any(sign => with_giants(sign.text, cast).contains(news)))
  expect not changed.is_empty()
  for scene in changed {
    expect words_in(lore.first_sight(scene.place)).filter(word => words_in(gone).has(word)) == []
  }
}

test "at No. 2, the robot has no memories of the dunes that it has just discovered" {
  var week = Voyage(Household(2))
  play_all(edit week, [:sail(:laundry)])
  told = todays_words(week)
  expect told.contains("I discovered the Shifting Dunes.")
  expect not told.contains("before") and not told.contains("twice")
}

const phrases_of_memory: List<Text> = [
  "here before", "always", "already", "used to", "last time", "i last", "i remember", "was never",
  "never twice", "than they were", "than it was", "than when", "my charts",
]

// The robot starts at its dock. It may come anywhere else for the first time on any day.
test "nothing that the robot may write on its first visit to a place recalls an earlier one" {
  places = Place.all.filter(place => place != :dock)
  var lines = places.map(place => Text(lore.first_sight(place)))
  for scene in Situation.all.flat_map(situation => every_scene(situation.story())) {
    sensed = scene.signs.filter(sign => can_sense(scene.place, scene.source_of(sign)))
    lines.append(sensed.map(sign => sign.text))
  }

  expect lines.flat_map(line => phrases_in(line, phrases_of_memory)) == []
}

fn todays_words(week: Voyage) -> Text {
  week.journal.on(week.day).map(entry => narrate(entry, week.home.cast)).join(" ")
}

test "two falls in one room don't read as the same line twice" {
  week = Voyage(Household(2))
  falls = week.journal.entries.filter(entry => entry.note is :fall(_, _, _))
  expect falls.map(entry => narrate(entry, week.home.cast)) == [
    "Something small has fallen in the Sea of Repose, and skittered into hiding.",
    "Something else has fallen in the Sea of Repose, and skittered into hiding.",
  ]
}

// The grand names in a line, each time that one is used, in order.
fn names_in(line: Str) -> List<Text> {
  names = grand_names()
  var used = List<Text>()
  for at in 0..line.size {
    used.append(names.filter(name => line.bytes[at..].starts_with(name)))
  }

  used
}

fn line_for(robot_at: Place, sense: Sense, place: Place, note: Note) -> Text {
  narrate(Entry { day: :monday, robot_at, source: Source { sense, place }, note }, cast)
}

test "a line about a find in reach names that find, and at most the place where it's pushed" {
  (find, place) = (each(Find.all), each(Place.dock, Place.sofa))
  sighting = Sighting { find, look: "", nature: :trifle, smells_of: :boots }
  for note in [
    Note.spotted(sighting),
    :did(:swallow, find),
    :did(:keep, find),
    :emptied(:into_trash, [find]),
    :emptied(:onto_floor, [find]),
  ] {
    expect names_in(line_for(place, :touch, place, note)) == [find.grand]
  }

  expect names_in(line_for(place, :touch, place, :did(:push, find))) == [find.grand, place.grand]
}

test "a line about a place names only what the robot can tell of it" {
  place = each(Place.all)
  expect names_in(line_for(place, :sight, place, :landfall(each(true, false)))) == [place.grand]
  fall_line = line_for(:dock, :tremor, place, :fall(:coin, each(true, false), true))
  expect names_in(fall_line) == [place.room.grand]
  expect names_in(line_for(:dock, :tremor, place, :halt(:boots, :coin, false, "")))
    == ["Thunderheel", place.grand]
  expect names_in(line_for(:dock, :tremor, place, :halt(:boots, :coin, true, "")))
    == ["Thunderheel", place.grand, "the Flat King"]
}

test "a line about the cat names only what the robot can tell of it" {
  (kraken, king) = ("the Whiskered Kraken", "the Flat King")
  expect names_in(line_for(:rug, :hearing, :sofa, :purr)) == [kraken, "the Velvet Cavern"]
  expect names_in(line_for(:sofa, :sight, :sofa, :boarded)) == [kraken]
  expect names_in(line_for(:dock, :sight, :dock, :robbed(:coin))) == [kraken, king]
  expect names_in(line_for(:dock, :hearing, :doormat, :scuffle)) == ["the Black Cliff"]
  expect names_in(line_for(:rug, :sight, :rug, :gone(:coin))) == [king]
  expect names_in(line_for(:sofa, :sight, :sofa, :turned_up(:coin))) == [kraken, king]
}

test "each kind of news is worded as what it is" {
  expect line_for(:dock, :tremor, :bath, :halt(:boots, :coin, false, "It hopped."))
    == "At dusk, the tread of Thunderheel stopped short at the White Leviathan, I know not why. "
      + "It hopped."
  expect line_for(:dock, :tremor, :bath, :fall(:coin, true, true))
    == "Something small has fallen in the Bay of Mists, on open floor. A giant may meet it by dusk!"
  expect line_for(:rug, :touch, :rug, :did(:swallow, :coin))
    == "I gave battle to the Flat King, and devoured it whole."
  expect line_for(:dock, :touch, :dock, :emptied(:onto_floor, [:coin, :die, :scan]))
    == "I choked, and cried for help. I was opened, and out tumbled the Flat King, the Spotted "
      + "Oracle and the Portrait of Fog."
  expect line_for(:dock, :touch, :dock, :emptied(:into_trash, [:coin]))
    == "The Purging came, and took the Flat King out of the world forever."
  expect line_for(:dock, :touch, :dock, :emptied(:into_trash, []))
    == "The Purging came. I had nothing to give up but dust."
  expect line_for(:rug, :sight, :rug, :paths([:socks])) == "Old Stripes alone has worn a path here."
  expect line_for(:rug, :sight, :rug, :sign("$A kneels by $B."))
    == "Old Stripes kneels by Thunderheel."
}

// This reads the words alone, as a player would.
test "a find is named once, before it's spoken of" (number: HouseNumber, seed: u8, has_cat: Bool) {
  week = random_week(number, seed, has_cat: has_cat)
  var last_seen_at = Map<Find, Place>()
  for entry in week.journal.entries {
    line = narrate(entry, week.home.cast)
    for find in Find.all.filter(find => line.contains(find.grand)) {
      expect last_seen_at.has(find) != line.contains("I name it {find.grand}")
      if last_seen_at.get(find) is some(place) and line.contains("where I last saw") {
        expect line.contains("at {place.grand}, where I last saw {find.grand}")
      }

      last_seen_at[find] = entry.robot_at
    }
  }
}

test "a scent names the find's owner, unless it's a trifle or sharp" {
  nature = each(Nature.all)
  named = names_in(scent_of(Sighting { find: :coin, look: "", nature, smells_of: :slippers }))
  expect named.join("") == if nature is :trifle | :sharp { "" } else { "Softpad" }
}

test tracks {
  []               => "No giant comes this way today."
  [:socks]         => "Only Old Stripes comes this way today."
  [:boots, :socks] => "Both giants come this way today, and either may be first."
}
