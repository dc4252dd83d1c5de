// The journal, in the robot's own words. This file is given entries and feet, and never the
// household, so it has no way to let slip a person's name.
import ../rules/cat
import ../rules/finds { Find }
import ../rules/floor { Deed, Emptying }
import ../rules/geography { Place }
import ../rules/giants { Cast, Giant }
import ../rules/journal { Entry, Sighting }
import ../rules/names
import ../rules/whereabouts { Whereabouts }
import ./lore
import ./prose { listed, with_names }

pub fn narrate(entry: Entry, cast: Cast) -> Text {
  // Whatever a line is about is called by its own grand name.
  claim match entry.note {
    :landfall(_) => result.contains(entry.source.place.grand)
    :fall(_, _, _) => result.contains(entry.source.place.room.grand)
    :spotted(sighting) => result.contains(sighting.find.grand)
    :did(_, find) | :gone(find) => result.contains(find.grand)
    :purr => result.contains(cat.grand) and result.contains(entry.source.place.grand)
    :boarded => result.contains(cat.grand)
    :robbed(find) | :turned_up(find) => result.contains(cat.grand) and result.contains(find.grand)
    :scuffle => result.contains(entry.source.place.grand)
    :halt(giant, find, was_spotted, _) => result.contains(giant.grand)
      and result.contains(entry.source.place.grand)
      and (result.contains(find.grand) or not was_spotted)
    else => true
  }

  place = entry.source.place
  match entry.note {
    :woke => lore.waking_words(entry.day)
    :sign(text) => bearing(entry) + with_giants(text, cast)
    :fall(_, is_in_view, is_first) => fall(place.room.grand, is_in_view, is_first)
    :landfall(true) => "I discovered {place.grand}. {lore.first_sight(place)}"
    :landfall(false) => "I came again to {place.grand}."
    :paths(regulars) => paths(regulars)
    :spotted(sighting) => "A find! I name it {sighting.find.grand}. {sighting.look}"
    :did(deed, find) => boast(deed, find.grand, place)
    :emptied(emptying, swallowed) => purge(emptying, swallowed.map(find => Text(find.grand)))
    :halt(giant, find, was_spotted, aftermath) => {
      cause = if was_spotted { ", where I last saw {find.grand}" } else { ", I know not why" }
      "At dusk, the tread of {giant.grand} stopped short at {place.grand}{cause}. {aftermath}"
    }
    :quiet_dusk => "At dusk the treads went to and fro, and stopped for nothing."
    :purr => "I heard {cat.grand} at {place.grand}. It has a motor, and is idling."
    :boarded =>
      "Two lamps opened before me, and {cat.grand} climbed aboard! I ride low in the water."
    :robbed(find) => "At dusk, under my very bumper, {cat.grand} seized {find.grand} and made off."
    :scuffle => "At dusk I heard something being dragged away from {place.grand}, I know not what."
    :gone(find) => "I searched the spot where I had left it, but {find.grand} has gone."
    :turned_up(find) => "Here in the hoard of {cat.grand}, {find.grand} has turned up!"
  }
}

// An entry holds more than the robot knows, and the next two claims keep that out of its words.
// Of a fall, it feels the room, but not the place or what fell.
pub proof fn a_fall_gives_only_the_room(one: Entry, other: Entry, cast: Cast) {
  require one.note is :fall(_, is_in_view, is_first)
    and other.note is :fall(find, _, _)
    and other.note == :fall(find, is_in_view, is_first)
  require one.source.place.room == other.source.place.room
  claim narrate(one, cast) == narrate(other, cast)
}

// If it has never met the find that a giant stops for, it can't say which find that was.
pub proof fn a_halt_names_no_stranger(entry: Entry, cast: Cast, other: Find) {
  claim if entry.note is :halt(giant, _, false, aftermath) {
    narrate(entry, cast)
      == narrate(Entry { ..entry, note: :halt(giant, other, false, aftermath) }, cast)
  }
}

pub fn with_giants(text: Str, cast: Cast) -> Text {
  with_names(text, cast.lead.grand, cast.partner.grand)
}

pub fn scent_of(sighting: Sighting) -> Text {
  lore.scent(sighting.nature, sighting.smells_of.grand)
}

pub table locate(whereabouts: Whereabouts) -> Text {
  :hidden(place)         => "Hidden at {place.grand}"
  :in_view(place)        => "In view at {place.grand}"
  :in_hold               => "In my hold"
  :in_bin                => "In my bin"
  :purged(day)           => "Lost to the Purging on {day.title}"
  :picked_up(giant, day) => "Picked up by {giant.grand} on {day.title}"
  :seized(day)           => "Seized by {cat.grand} on {day.title}"
  :gone_from(place)      => "Gone from {place.grand}, I know not where"
}

pub fn tracks(walkers: [Giant]) -> Text {
  match walkers {
    [] => "No giant comes this way today."
    [giant] => "Only {giant.grand} comes this way today."
    else => "Both giants come this way today, and either may be first."
  }
}

fn paths(regulars: [Giant]) -> Text {
  match regulars {
    [] => "No giant has worn a path here."
    [giant] => "{giant.grand} alone has worn a path here."
    else => "Both giants have worn paths here."
  }
}

fn bearing(entry: Entry) -> Text {
  place = entry.source.place
  if place == entry.robot_at { return "" }
  if entry.source.sense == :tremor {
    "Tremors from {place.grand}. "
  } else {
    "Sounds from {place.grand}. "
  }
}

fn fall(room: Str, is_in_view: Bool, is_first: Bool) -> Text {
  thing = if is_first { "Something small" } else { "Something else" }
  if is_in_view {
    return "{thing} has fallen in {room}, on open floor. A giant may meet it by dusk!"
  }

  "{thing} has fallen in {room}, and skittered into hiding."
}

fn boast(deed: Deed, find: Str, place: Place) -> Text {
  match deed {
    :swallow => "I gave battle to {find}, and devoured it whole."
    :keep => "I took {find} into my hold, as the lawful spoils of discovery."
    :push => "With all my strength I drove {find} into the light, before {place.grand}."
  }
}

fn purge(emptying: Emptying, swallowed: [Text]) -> Text {
  match emptying {
    :onto_floor =>
      "I choked, and cried for help. I was opened, and out tumbled {listed(swallowed)}."
    :into_trash if swallowed.is_empty() => "The Purging came. I had nothing to give up but dust."
    :into_trash => "The Purging came, and took {listed(swallowed)} out of the world forever."
  }
}
