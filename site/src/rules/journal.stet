// All that the robot knows. Everything that happens is offered to the journal, which takes only
// what the robot could sense from where it stood.
import ./finds { Find, Nature }
import ./floor { Deed, Emptying }
import ./geography { Day, Place, Room }
import ./giants { Giant }
import ./senses { Source, can_sense }

// A find, as the robot sees and smells it.
pub data Sighting { key find: Find, look: Text, nature: Nature, smells_of: Giant }

pub type Note =
  | woke
  | sign(Text)
  | fall(find: Find, is_in_view: Bool, is_first: Bool)
  | landfall(is_first: Bool)
  | paths(List<Giant>)
  | spotted(Sighting)
  | did(Deed, Find)
  | emptied(Emptying, List<Find>)
  | halt(giant: Giant, find: Find, was_spotted: Bool, aftermath: Text)
  | quiet_dusk
  | purr
  | boarded
  | robbed(Find)
  // A theft that's only heard, so it can't say what was taken.
  | scuffle
  | gone(Find)
  | turned_up(Find)

pub data Entry { day: Day, robot_at: Place, source: Source, note: Note }

pub type Journal { pub readonly entries: List<Entry> }
  claim every entry in @entries { can_sense(entry.robot_at, entry.source) }

pub fn Journal.new() -> Journal { Journal { entries: [] } }

pub fn Journal.offer(edit self, entry: Entry) {
  spec is_sensed = can_sense(entry.robot_at, entry.source)
  claim if is_sensed { @entries == old @entries + [entry] } else { identical(self, old self) }

  if can_sense(entry.robot_at, entry.source) { @entries.push(entry) }
}

// Whether the entry's day already has this note from this source, wherever the robot was then.
pub fn Journal.has_told(self, entry: Entry) -> Bool {
  @on(entry.day).any(other => other.source == entry.source and other.note == entry.note)
}

pub fn Journal.on(self, day: Day) -> List<Entry> { @entries.filter(entry => entry.day == day) }

pub fn Journal.has_charted(self, place: Place) -> Bool {
  place == :dock or @entries.any(entry => entry.robot_at == place)
}

// The giants who are known to come by a place every day.
pub fn Journal.regulars_at(self, place: Place) -> List<Giant> {
  for entry in @entries {
    if entry.note is :paths(regulars) and entry.robot_at == place { return regulars }
  }

  []
}

pub fn Journal.sighting_of(self, find: Find) -> Sighting? {
  for entry in @entries {
    if entry.note is :spotted(sighting) and sighting.find == find { return sighting }
  }

  none
}

// Where the cat lives, once the robot has heard or seen it there.
pub fn Journal.lair(self) -> Place? {
  @entries.first_where(entry => entry.note is :purr | :boarded)?.source.place
}

// Where the day's tremors come from.
pub fn Journal.epicenter(self, day: Day) -> Place? {
  @entries.first_where(entry => entry.day == day and entry.note is :sign(_))?.source.place
}

// A sign that something has fallen somewhere in a room.
pub data Rumor { room: Room, is_in_view: Bool }

// The falls that neither the robot nor a giant has yet got to the bottom of.
pub fn Journal.rumors(self) -> List<Rumor> {
  @entries.filter_map(entry => {
    :fall(find, is_in_view, _) = entry.note else return none
    if @sighting_of(find) is not none or @has_felt_discovery(find) { return none }
    Rumor { room: entry.source.place.room, is_in_view }
  })
}

fn Journal.has_felt_discovery(self, find: Find) -> Bool {
  @entries.any(entry => entry.note is :halt(_, found, _, _) and found == find)
}
