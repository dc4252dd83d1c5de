// The journal's index of finds. It's given only the journal, so it can't let slip a theft that the
// robot hasn't noticed.
import ./finds { Find }
import ./geography { Day, Place }
import ./giants { Giant }
import ./journal { Entry, Journal, Sighting }

// Where a find was when the robot last had news of it.
pub type Whereabouts =
  | hidden(Place)
  | in_view(Place)
  | in_hold
  | in_bin
  | purged(Day)
  | picked_up(Giant, Day)
  | seized(Day)
  | gone_from(Place)

pub data Listing { sighting: Sighting, whereabouts: Whereabouts }

pub fn listings(log: Journal) -> List<Listing> {
  var listed = List<Listing>()
  for entry in log.entries {
    for edit listing in listed {
      if news_of(listing.sighting.find, entry) is some(news) { listing.whereabouts = news }
    }

    :spotted(sighting) = entry.note else continue
    if listed.any(listing => listing.sighting.find == sighting.find) { continue }
    listed.push(Listing { sighting, whereabouts: as_it_fell(sighting, entry.robot_at) })
  }

  listed
}

// A thing that the robot meets for the first time hasn't been pushed, so it hasn't been stolen
// either.
fn as_it_fell(sighting: Sighting, place: Place) -> Whereabouts {
  if sighting.nature.falls_in_view() { :in_view(place) } else { :hidden(place) }
}

fn news_of(find: Find, entry: Entry) -> Whereabouts? {
  match entry.note {
    :did(deed, handled) if handled == find => match deed {
      :swallow => :in_bin
      :keep => :in_hold
      :push => :in_view(entry.robot_at)
    }
    :emptied(emptying, swallowed) if swallowed.has(find) => match emptying {
      :into_trash => :purged(entry.day)
      :onto_floor => :in_view(entry.robot_at)
    }
    :halt(giant, found, _, _) if found == find => :picked_up(giant, entry.day)
    :robbed(stolen) if stolen == find => :seized(entry.day)
    :gone(missed) if missed == find => :gone_from(entry.robot_at)
    :turned_up(hoarded) if hoarded == find => :hidden(entry.robot_at)
    else => none
  }
}
