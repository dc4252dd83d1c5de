// The week in plain words, each part beside the robot's account of it.
import ../rules/cat { Theft }
import ../rules/finds { Find }
import ../rules/floor { Deed, Emptying, Item }
import ../rules/geography { Day, Place }
import ../rules/household { Household }
import ../rules/journal { Entry }
import ../rules/senses { can_sense }
import ../rules/story { Ending }
import ../rules/voyage { Voyage }
import ./narration { narrate, with_giants }
import ./prose { capitalized, listed, with_names }

// `warmth` is how much closer this brought the two people.
pub data Passage { heroic: Text, plain: Text, find: Find? = none, warmth: Int = 0 }

pub fn opening(home: Household) -> Passage {
  (lead, partner) = (home.cast.lead, home.cast.partner)
  pet: Text = if home.lair is some(lair) {
    " They had a cat, which spent its days by {lair.plain}, and came out at dusk to see what it could steal."
  } else {
    ""
  }

  Passage {
    heroic: "In those days two giants walked the world, {lead.grand} and {partner.grand}. They "
      + "were put there to drop crumbs, and knew nothing of sorrow.",
    plain: plainly(home, "{capitalized(lead.plain)} were $A's, and {partner.plain} were $B's. ")
      + plainly(home, home.situation.story().premise)
      + pet,
  }
}

pub fn passages(week: Voyage, day: Day) -> List<Passage> {
  // Nothing comes between Sunday's scene and the ending that it leads into.
  claim if day == :sunday { result.last() == scene(week, day) }
  claim if day != :sunday { result.first() == scene(week, day) }

  // Each theft is told, whether or not the robot knew of it.
  claim every theft in week.thefts {
    if theft.day == day { result.has(stealing(week, theft)) }
  }

  entries = week.journal.on(day)
  var told = entries.filter_map(entry => daytime_event(week, entry))
    + week.thefts.filter(theft => theft.day == day).map(theft => stealing(week, theft))
    + entries.filter_map(entry => evening_event(week, entry))
  if day == :sunday { told.push(scene(week, day)) } else { told.insert(0, scene(week, day)) }
  told
}

pub fn ending(week: Voyage) -> Ending {
  end = week.home.situation.story().ending(week.floor.warmth_after(Day.all.size))
  Ending {
    title: end.title,
    plain: plainly(week.home, end.plain),
    heroic: with_giants(end.heroic, week.home.cast),
  }
}

// What became of a lost thing by the end of the week.
pub fn fate(week: Voyage, item: Item) -> Text {
  home = week.home
  was_stolen = week.thefts.any(theft => theft.find == item.thread.find)
  whereabouts: Text = match item.spot {
    :found(discovery) =>
      return "{home.person(discovery.finder).name} found it on {discovery.day.title}."
    :not_yet_lost => return "It hasn't been lost."
    // The robot never hides a thing, so it hasn't touched this one since the cat did.
    :hidden(place) if was_stolen => "The cat hid it {place.nook} {place.plain}."
    :hidden(place) => "It stayed {place.nook} {place.plain}."
    :in_view(place) => "It was left by {place.plain}, and nobody came by afterward that week."
    :in_hold => "The robot still has it."
    :in_bin => "It's still in the robot's bin."
    :thrown_out => "It went out with the trash."
  }

  "{whereabouts} {plainly(home, item.thread.if_unseen)}"
}

fn plainly(home: Household, text: Str) -> Text {
  with_names(text, home.lead.name, home.partner.name).replace("$X", home.detail)
}

fn scene(week: Voyage, day: Day) -> Passage {
  played = week.scene_on(day)
  missed = played.signs.filter(sign => not can_sense(played.place, played.source_of(sign)))
  asides = missed.map(sign => " Over the robot's head, {sign.height_cm} cm up: {sign.text}.")
  sensed = week.journal.on(day).filter(entry => entry.note is :sign(_))
  Passage {
    heroic: sensed.map(entry => narrate(entry, week.home.cast)).join(" "),
    plain: plainly(week.home, played.plain + asides.join("")),
  }
}

fn daytime_event(week: Voyage, entry: Entry) -> Passage? {
  heroic = narrate(entry, week.home.cast)
  match entry.note {
    :did(deed, find) => Passage { heroic, plain: deed_done(deed, find, entry.robot_at), find }
    :boarded => Passage {
      heroic,
      plain: "The cat climbed onto the robot by {entry.robot_at.plain}, and rode it until dusk.",
    }
    else => none
  }
}

// The robot's side is blank if it sensed nothing.
fn stealing(week: Voyage, theft: Theft) -> Passage {
  sensed = week.journal.on(theft.day).filter(entry => entry.note is :robbed(_) | :scuffle)
  Passage {
    heroic: sensed.map(entry => narrate(entry, week.home.cast)).join(" "),
    plain: "The cat took {theft.find.plain} from beside {theft.from.plain}, and hid it "
      + "{theft.lair.nook} {theft.lair.plain}.",
    find: theft.find,
  }
}

fn evening_event(week: Voyage, entry: Entry) -> Passage? {
  heroic = narrate(entry, week.home.cast)
  match entry.note {
    :emptied(emptying, swallowed) => Passage { heroic, plain: bin_emptied(emptying, swallowed) }
    :halt(_, find, _, _) => reaction(week, find, heroic)
    else => none
  }
}

fn reaction(week: Voyage, find: Find, heroic: Str) -> Passage? {
  claim if result is not none {
    any item in week.floor.items { item.thread.find == find and item.spot is :found(_) }
  }

  item = try week.floor.items.first_where(lost => lost.thread.find == find)
  :found(discovery) = item.spot else return none
  name = week.home.person(discovery.finder).name
  outcome = plainly(week.home, item.thread.reaction_of(discovery.finder).plain)
  Passage {
    heroic,
    plain: "{name} came across {find.plain}, by {discovery.place.plain}. {outcome}",
    find,
    warmth: item.thread.warmth_from(discovery.finder),
  }
}

fn deed_done(deed: Deed, find: Find, place: Place) -> Text {
  match deed {
    :swallow => "The robot vacuumed up {find.plain}."
    :keep => "{capitalized(find.plain)} got stuck under the robot."
    :push => "The robot left {find.plain} out on the floor, by {place.plain}."
  }
}

fn bin_emptied(emptying: Emptying, swallowed: [Find]) -> Text {
  things = listed(swallowed.map(find => Text(find.plain)))
  match emptying {
    :onto_floor => "The robot beeped until someone tipped its bin out. In it were {things}."
    :into_trash if swallowed.is_empty() => "Someone emptied the robot's bin."
    :into_trash => "Someone emptied the robot's bin without looking, and out went {things}."
  }
}
