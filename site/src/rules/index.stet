// The journal's index of finds. It's given only the journal, so it can't let slip a theft that the
// robot hasn't noticed.
import ./finds { Find }
import ./journal { Entry, Journal, Sighting }
import ./testimony
import ./whereabouts { Whereabouts, news_in }

pub data Listing { sighting: Sighting, whereabouts: Whereabouts }

pub fn listings(log: Journal) -> List<Listing> {
  // It has every find that the robot has named, once, and no other.
  claim every find: Find {
    (any listing in result { listing.sighting.find == find }) == testimony.has_met(log, find)
  }

  claim is_in_order_of_naming(result, log.entries)

  // A row's smell comes from the same sighting as its card's does.
  claim every listing in result { log.sighting_of(listing.sighting.find) == listing.sighting }

  // It says nothing of a find that the journal hasn't told.
  claim every listing in result {
    any entry in log.entries { vouches_for(entry, listing) }
  }

  var listed = List<Listing>()
  for at, entry in log.entries {
    invariant is_in_order_of_naming(listed, log.entries)
    invariant every find: Find {
      (any listing in listed { listing.sighting.find == find }) == is_named(find, log.entries[..at])
    }

    news = news_in(entry) else continue
    if entry.note is :spotted(sighting) {
      if listed.any(listing => listing.sighting.find == sighting.find) { continue }
      listed.push(Listing { sighting, whereabouts: news.whereabouts })
    } else {
      for edit listing in listed {
        if news.finds.has(listing.sighting.find) { listing.whereabouts = news.whereabouts }
      }
    }
  }

  listed
}

// Each row's find had been named before the next rows' were, so no find has two rows.
spec fn is_in_order_of_naming(listed: [Listing], entries: [Entry]) -> Bool {
  every later in 0..listed.size {
    every earlier in 0..later {
      any count in 0..=entries.size {
        is_named(listed[earlier].sighting.find, entries[..count])
          and not is_named(listed[later].sighting.find, entries[..count])
      }
    }
  }
}

spec fn is_named(find: Find, entries: [Entry]) -> Bool {
  any entry in entries { entry.note is :spotted(sighting) and sighting.find == find }
}

// What the robot has to have sensed for a row to say this. It's written apart from `news_in`, so
// that one slip can't change both.
spec fn vouches_for(entry: Entry, listing: Listing) -> Bool {
  (note, find) = (entry.note, listing.sighting.find)
  is_naming = note == :spotted(listing.sighting)
  match listing.whereabouts {
    :hidden(place) => entry.robot_at == place and (is_naming or note == :turned_up(find))
    :in_view(place) => entry.robot_at == place
      and (is_naming
        or note == :did(:push, find)
        or (note is :emptied(:onto_floor, swallowed) and swallowed.has(find)))
    :in_hold => note == :did(:keep, find)
    :in_bin => note == :did(:swallow, find)
    :purged(day) =>
      entry.day == day and note is :emptied(:into_trash, swallowed) and swallowed.has(find)
    :picked_up(giant, day) =>
      entry.day == day and note is :halt(finder, found, _, _) and (finder, found) == (giant, find)
    :seized(day) => entry.day == day and note == :robbed(find)
    :gone_from(place) => entry.robot_at == place and note == :gone(find)
  }
}
