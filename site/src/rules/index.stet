// The journal's index of finds. It's given only the journal, so it can't let slip a theft that the
// robot hasn't noticed.
import ./finds { Find }
import ./geography { Day, Place }
import ./giants { Giant }
import ./journal { Entry, Journal, Sighting }
import ./testimony

// Where a find was when the robot last had news of it.
pub type Whereabouts =
  | hidden(Place)
  | in_view(Place)
  | in_hold
  | in_bin
  | purged(Day)
  | picked_up(Giant, Day)
  | seized(Day)
  | gone_from(Place)

pub data Listing { sighting: Sighting, whereabouts: Whereabouts }

pub fn listings(log: Journal) -> List<Listing> {
  // It has every find that the robot has named, once, and no other.
  claim every find: Find {
    (any listing in result { listing.sighting.find == find }) == testimony.has_met(log, find)
  }

  claim is_in_order_of_naming(result, log.entries)

  // A row's smell comes from the same sighting as its card's does.
  claim every listing in result { log.sighting_of(listing.sighting.find) == listing.sighting }

  // It says nothing of a find that the journal hasn't told.
  claim every listing in result {
    any entry in log.entries { vouches_for(entry, listing) }
  }

  var listed = List<Listing>()
  for at, entry in log.entries {
    invariant is_in_order_of_naming(listed, log.entries)
    invariant every listing in listed { log.sighting_of(listing.sighting.find) == listing.sighting }
    invariant every find: Find {
      (any listing in listed { listing.sighting.find == find }) == is_named(find, log.entries[..at])
    }

    for edit listing in listed {
      if news_of(listing.sighting.find, entry) is some(news) { listing.whereabouts = news }
    }

    :spotted(sighting) = entry.note else continue
    if listed.any(listing => listing.sighting.find == sighting.find) { continue }
    listed.push(Listing { sighting, whereabouts: as_it_fell(sighting, entry.robot_at) })
  }

  listed
}

// A thing that the robot meets for the first time hasn't been pushed, so it hasn't been stolen
// either.
fn as_it_fell(sighting: Sighting, place: Place) -> Whereabouts {
  if sighting.nature.falls_in_view() { :in_view(place) } else { :hidden(place) }
}

fn news_of(find: Find, entry: Entry) -> Whereabouts? {
  match entry.note {
    :did(deed, handled) if handled == find => match deed {
      :swallow => :in_bin
      :keep => :in_hold
      :push => :in_view(entry.robot_at)
    }
    :emptied(emptying, swallowed) if swallowed.has(find) => match emptying {
      :into_trash => :purged(entry.day)
      :onto_floor => :in_view(entry.robot_at)
    }
    :halt(giant, found, _, _) if found == find => :picked_up(giant, entry.day)
    :robbed(stolen) if stolen == find => :seized(entry.day)
    :gone(missed) if missed == find => :gone_from(entry.robot_at)
    :turned_up(hoarded) if hoarded == find => :hidden(entry.robot_at)
    else => none
  }
}

// Each row's find had been named before the next rows' were, so no find has two rows.
spec fn is_in_order_of_naming(listed: [Listing], entries: [Entry]) -> Bool {
  every later in 0..listed.size {
    every earlier in 0..later {
      any count in 0..=entries.size {
        is_named(listed[earlier].sighting.find, entries[..count])
          and not is_named(listed[later].sighting.find, entries[..count])
      }
    }
  }
}

spec fn is_named(find: Find, entries: [Entry]) -> Bool {
  any entry in entries { entry.note is :spotted(sighting) and sighting.find == find }
}

// What the robot has to have sensed for a row to say this. It's written apart from `news_of`, so
// that one slip can't change both.
spec fn vouches_for(entry: Entry, listing: Listing) -> Bool {
  (note, find) = (entry.note, listing.sighting.find)
  is_naming = note == :spotted(listing.sighting)
  match listing.whereabouts {
    :hidden(place) => entry.robot_at == place and (is_naming or note == :turned_up(find))
    :in_view(place) => entry.robot_at == place
      and (is_naming
        or note == :did(:push, find)
        or (note is :emptied(:onto_floor, swallowed) and swallowed.has(find)))
    :in_hold => note == :did(:keep, find)
    :in_bin => note == :did(:swallow, find)
    :purged(day) =>
      entry.day == day and note is :emptied(:into_trash, swallowed) and swallowed.has(find)
    :picked_up(giant, day) =>
      entry.day == day and note is :halt(finder, found, _, _) and (finder, found) == (giant, find)
    :seized(day) => entry.day == day and note == :robbed(find)
    :gone_from(place) => entry.robot_at == place and note == :gone(find)
  }
}
