import ./fixtures { play_all, random_moves, spot_of, week_with_cat }
import ./geography { Place }
import ./household { HouseNumber, Household }
import ./voyage { Voyage }

fn listed_whereabouts(week: Voyage) -> List<Whereabouts> {
  listings(week.journal).map(listing => listing.whereabouts)
}

test "a theft that isn't sensed shows in the index only once the robot has been back" {
  var week = week_with_cat(2)
  play_all(edit week, [:sail(:plant), :handle(:push, :house_key), :dock, :sleep])
  expect week.thefts.size == 1 and listed_whereabouts(week) == [Whereabouts.in_view(:plant)]
  play_all(edit week, [:sail(:plant)])
  expect listed_whereabouts(week) == [Whereabouts.gone_from(:plant)]

  // Hearing the cat at its lair says nothing of what it has there.
  play_all(edit week, [:sail(:dining_table)])
  expect listed_whereabouts(week) == [Whereabouts.gone_from(:plant)]
  play_all(edit week, [:sail(:fridge)])
  expect listed_whereabouts(week) == [Whereabouts.hidden(:fridge)]
}

test "a theft that's seen shows in the index at once, and one that's only heard doesn't" {
  (place, known) =
    each((Place.dock, Whereabouts.seized(:monday)), (Place.doormat, Whereabouts.in_view(:doormat)))
  var week = week_with_cat(2)
  play_all(edit week, [:sail(:plant), :handle(:keep, :house_key), :sail(place)])
  play_all(edit week, [:handle(:push, :house_key), :dock])
  expect week.thefts.size == 1 and listed_whereabouts(week) == [known]
}

test "after each move, the index is a plain model's" (
  number: HouseNumber,
  seed: u8,
  has_cat: Bool,
) {
  _ = compare_with_model(number, seed, has_cat)
}

test "a short street's weeks have every kind of whereabouts" {
  var seen = List<Whereabouts>()
  for number in 1..=60 { seen.append(compare_with_model(number, number, true)) }

  expect seen.any(it => it is :hidden(_)) and seen.any(it => it is :in_view(_))
  expect seen.has(:in_hold) and seen.has(:in_bin) and seen.has(:purged(:friday))
  expect seen.any(it => it is :picked_up(_, _))
  expect seen.any(it => it is :seized(_)) and seen.any(it => it is :gone_from(_))
}

// The model goes by the floor and the thefts, and never reads the journal. Returns all the
// whereabouts that the index gave during the week.
fn compare_with_model(number: HouseNumber, seed: Int, has_cat: Bool) -> List<Whereabouts> {
  var week = Voyage(Household(number, has_cat: has_cat))
  var met = List<Find>(), seen = List<Whereabouts>()

  // What the robot believes of each stolen thing that hasn't turned up.
  var beliefs = Map<Find, Whereabouts>()
  for move in random_moves(number, seed, has_cat: has_cat) {
    thefts_before = week.thefts.size
    expect week.play(move)
    for theft in week.thefts[thefts_before..] {
      beliefs[theft.find] = if theft.from == :dock {
        :seized(theft.day)
      } else {
        :in_view(theft.from)
      }
    }

    if move is :sail(place) {
      if week.home.lair == place { beliefs.clear() }
      for find in met {
        if beliefs.get(find) == Whereabouts.in_view(place) { beliefs[find] = :gone_from(place) }
      }

      for item in week.floor.items {
        if item.spot.is_at(place) and not met.has(item.thread.find) { met.push(item.thread.find) }
      }
    }

    expect listings(week.journal).map(listing => listing.sighting.find) == met
    expect listed_whereabouts(week) == met.map(find => beliefs.get(find) else truth(week, find))
    seen.append(listed_whereabouts(week))
  }

  seen
}

fn truth(week: Voyage, find: Find) -> Whereabouts {
  match spot_of(week, find) else panic("the household has no such thing") {
    :not_yet_lost => panic("a thing was met before it fell")
    :hidden(place) => :hidden(place)
    :in_view(place) => :in_view(place)
    :in_hold => :in_hold
    :in_bin => :in_bin
    :thrown_out => :purged(:friday)
    :found(discovery) => :picked_up(week.home.cast.giant(discovery.finder), discovery.day)
  }
}
